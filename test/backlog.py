"""Opens every screen with thousands of proposals waiting. Two scripts run this, at two sizes."""
from laboratory import (
    EXPIRED_STOCK, FAR_FUTURE, TODAY, admin_and_analyst, approve, propose, record_chain, record_wide_family, stock,
)


def open_every_screen(reader, family, correction):
    for cutoff in [None, FAR_FUTURE]:
        for sort in ["code", "-code"]:
            reader.timed("listing/page", query={"sort": sort}, day=TODAY, cutoff=cutoff)
        for bottle in [family, 2 * family]:
            reader.timed("bottles/dated", number=bottle, cutoff=cutoff)
        reader.timed("spreadsheet/text", query={}, day=TODAY, cutoff=cutoff)
    reader.timed("docket/count_to_review")
    review = reader.timed("corrections/review", number=correction)
    assert reader.timed("docket/list")[correction - 1]["reached"] == len(review["effects"])

    # These are for the three forms.
    reader.timed("bottles/page", number=family)
    reader.timed("amendments/standing", number=correction)
    reader.timed("corrections/preview", bottle=1, typed=stock(60))
    reader.timed("sources/offered", search="B-001", bottle=None)
    reader.timed("sources/look_up", source=1, bottle=None)


def check_backlog(family):
    """`family` is the size of each of the two families, a wide one and a chain."""
    admin, ann = admin_and_analyst()
    record_wide_family(ann, family)
    first, last = record_chain(ann, family)

    # This gives every bottle a second entry, and marks the chain's dilutions "Check dates".
    ann.call("bottles/dispose", number=first + 1, act="discarded", reason="Used up")
    approve(admin, propose(ann, 1, stock(50)))
    approve(admin, propose(ann, first, EXPIRED_STOCK))

    # The proposals are piled on bottles that have no dilutions, down the chain, and on the first stock.
    for bottles in [range(family - 2_000, family), range(first, last, 20), [1] * 2_000]:
        for bottle in bottles:
            number = propose(ann, bottle, stock(75), version=2)
        open_every_screen(ann, family, number)
    assert ann.call("docket/list")[-1]["reached"] == family
