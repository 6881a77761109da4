#!/usr/bin/env python3
"""Opens every screen with over 4,000 proposals waiting, on two families of 2,500 bottles.

Recording bottles is what takes the time, so slow/many_proposals.py does this with 10,000 in each.
"""
from large_register import TODAY, dilution, fill, sign_in_both, stock
from served import with_server

FAMILY = 2_500


def open_every_screen(reader, family, correction):
    for cutoff in [None, "9000-01-01T00:00:00Z"]:
        for sort in ["code", "-code"]:
            reader.timed("listing/page", query={"sort": sort}, day=TODAY, cutoff=cutoff)
        for bottle in [family, 2 * family]:
            reader.timed("bottles/dated", number=bottle, cutoff=cutoff)
        reader.timed("spreadsheet/text", query={}, day=TODAY, cutoff=cutoff)
    reader.timed("docket/count_to_review")
    review = reader.timed("corrections/review", number=correction)
    assert reader.timed("docket/list")[correction - 1]["reached"] == len(review["effects"])

    # These are for the three forms.
    reader.timed("bottles/page", number=family)
    reader.timed("amendments/standing", number=correction)
    reader.timed("corrections/preview", bottle=1, typed=stock(60))
    reader.timed("listing/sources", search="B-001", bottle=None)
    reader.timed("listing/why_not_source", source=1, bottle=None)


def check_many_proposals(ann, family):
    """Piles them on bottles that have no dilutions, down the long chain, and on the first stock."""
    leaves = range(family - 2_000, family)
    links = range(family + 1, 2 * family, 20)
    for bottles in [leaves, links, [1] * 2_000]:
        for bottle in bottles:
            number = ann.call("corrections/propose", bottle=bottle, seen_version=2, recipe=stock(75), reason="Again")
        open_every_screen(ann, family, number)
    assert ann.call("docket/list")[-1]["reached"] == family


def check():
    admin, ann = sign_in_both()
    fill(ann, FAMILY)
    last = ann.call("bottles/record", recipe=stock(100))
    for _ in range(FAMILY - 1):
        last = ann.call("bottles/record", recipe=dilution(last, 99.99))

    # This gives every bottle a second entry.
    for bottle in [1, FAMILY + 1]:
        number = ann.call("corrections/propose", bottle=bottle, seen_version=1, recipe=stock(50), reason="Half")
        seen = admin.call("corrections/review", number=number)["fingerprint"]
        admin.call("corrections/decide", number=number, seen=seen, verdict="approved")
    check_many_proposals(ann, FAMILY)


if __name__ == "__main__":
    with_server(check)
