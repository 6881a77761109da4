#!/usr/bin/env python3
"""Runs the built server with families of 10,000 bottles, and corrects their stocks."""
from laboratory import (
    EXPIRED_STOCK, LARGE_FAMILY, TODAY, TRUNK, admin_and_analyst, approve, propose, record_chain, record_wide_family,
    sheet_rows, stock,
)
from served import with_server


def check_wide_family(admin, ann):
    record_wide_family(ann, LARGE_FAMILY)
    review = approve(admin, propose(ann, 1, stock(50)))
    assert len(review["effects"]) == LARGE_FAMILY
    assert ann.timed("docket/list")[0]["reached"] == LARGE_FAMILY

    # The end of the trunk has 0.99 to the power of 199, or 0.135333, of the stock's concentration.
    last = ann.timed("bottles/page", number=TRUNK)
    assert last["label"]["concentration"] == "67.667 mg/L"
    approved_at = last["history"][1]["signed"]["at"]
    earlier = ann.timed("listing/page", query={"search": "dilution"}, day=TODAY, cutoff=approved_at)
    assert earlier["total"] == LARGE_FAMILY - 1
    assert "135.33" in sheet_rows(ann, cutoff=approved_at)[TRUNK]

    # A new name is checked against every signature in the register.
    admin.timed("people/invite", name="Bo", email="bo@example.com", role="reviewer")


def check_long_searches(ann):
    """Fills each text of each query that goes through the bottles."""
    numbers = [str(number) for number in range(100_000)]
    for text in ["kind:" + ",kind:".join(numbers), " ".join(numbers), "中" * 300_000]:
        for size in [1_000, len(text)]:
            for field in ["filter", "search", "sort"]:
                for export in ["listing/page", "spreadsheet/text"]:
                    ann.timed_or_refused(export, query={field: text[:size]}, day=TODAY, cutoff=None)
            ann.timed_or_refused("sources/offered", search=text[:size], bottle=None)


def check_long_chain(admin, ann):
    first, last = record_chain(ann, LARGE_FAMILY)
    ann.timed("bottles/dispose", number=first + 1, act="discarded", reason="Used up")
    ann.timed("corrections/preview", bottle=first, typed=EXPIRED_STOCK)
    review = approve(admin, propose(ann, first, EXPIRED_STOCK))
    assert [effect["generation"] for effect in review["effects"]] == list(range(LARGE_FAMILY))
    assert review["to_check"] == list(range(first + 1, last + 1))

    # 0.9999 to the power of 9,999 is 0.367898.
    label = ann.timed("bottles/page", number=last)["label"]
    assert (label["concentration"], label["expiry"], label["expiry_set_by"]) == ("183.95 mg/L", "2020-02-01", first)
    query = {"filter": "state:expired,mark:check_dates", "sort": "expiry"}
    assert ann.timed("listing/page", query=query, day=TODAY)["total"] == LARGE_FAMILY - 2


def check():
    admin, ann = admin_and_analyst()
    check_wide_family(admin, ann)
    check_long_searches(ann)
    check_long_chain(admin, ann)


with_server(check)
