#!/usr/bin/env python3
"""Amends a correction that reaches 10,000 bottles thousands of times, with the longest note."""
from large_register import BOTTLES, CHAIN, TODAY, fill, sign_in_both, stock
from served import with_server

COUNT = 2_000
NOTE = "𝔘" * 1_000


def check():
    admin, ann = sign_in_both()
    fill(ann)
    number = ann.call("corrections/propose", bottle=1, seen_version=1, recipe=stock(75), reason="Misread")
    for seen in range(COUNT):
        ann.call("amendments/amend", number=number, seen_count=seen, recipe=stock(10 + seen % 2), note=NOTE)
    assert ann.timed("amendments/standing", number=number)["count"] == COUNT
    ann.timed("amendments/amend", number=number, seen_count=COUNT, recipe=stock(50), note=NOTE)

    assert admin.timed("docket/count_to_review") == 1
    assert ann.timed("docket/list")[0]["reached"] == BOTTLES
    past = ann.timed("listing/page", query={}, day=TODAY, cutoff="9000-01-01T00:00:00Z")
    assert past["rows"][0]["is_under_review"]

    review = admin.timed("corrections/review", number=number)
    assert len(review["amendments"]) == COUNT + 1
    admin.timed("corrections/decide", number=number, seen=review["fingerprint"], verdict="approved")

    # The end of the chain has 0.99 to the power of 199, or 0.135333, of the stock's concentration.
    last = ann.timed("bottles/page", number=CHAIN)
    assert last["label"]["concentration"] == "67.667 mg/L"
    assert last["history"][-1]["deed"]["corrected"][1]["amenders"] == ["Ann"]


with_server(check)
