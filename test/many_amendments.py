#!/usr/bin/env python3
"""Amends a correction that reaches 10,000 bottles thousands of times, with the longest note."""
from laboratory import (
    FAR_FUTURE, LARGE_FAMILY, TODAY, TRUNK, admin_and_analyst, approve, propose, record_wide_family, stock,
)
from served import with_server

COUNT = 2_000
NOTE = "𝔘" * 1_000


def check():
    admin, ann = admin_and_analyst()
    record_wide_family(ann, LARGE_FAMILY)
    number = propose(ann, 1, stock(75))
    for seen in range(COUNT):
        ann.call("amendments/amend", number=number, seen_count=seen, recipe=stock(10 + seen % 2), note=NOTE)
    assert ann.timed("amendments/standing", number=number)["count"] == COUNT
    ann.timed("amendments/amend", number=number, seen_count=COUNT, recipe=stock(50), note=NOTE)

    assert admin.timed("docket/count_to_review") == 1
    assert ann.timed("docket/list")[0]["reached"] == LARGE_FAMILY
    past = ann.timed("listing/page", query={}, day=TODAY, cutoff=FAR_FUTURE)
    assert past["rows"][0]["is_under_review"]

    assert len(approve(admin, number)["amendments"]) == COUNT + 1

    # The end of the trunk has 0.99 to the power of 199, or 0.135333, of the stock's concentration.
    last = ann.timed("bottles/page", number=TRUNK)
    assert last["label"]["concentration"] == "67.667 mg/L"
    assert last["history"][-1]["deed"]["corrected"][1]["amenders"] == ["Ann"]


with_server(check)
