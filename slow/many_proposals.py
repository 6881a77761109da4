#!/usr/bin/env python3
"""Opens every screen with 4,500 proposals waiting, in the register that large_register.py makes.

It takes over a minute. README.md says how to run it.
"""
import pathlib
import sys

sys.path.insert(0, str(pathlib.Path(__file__).parent.parent / "test"))

from large_register import BOTTLES, TODAY, check_large_family, check_long_chain, sign_in_both, stock
from served import with_server


def open_every_screen(reader, correction):
    for cutoff in [None, "9000-01-01T00:00:00Z"]:
        for sort in ["code", "-code"]:
            reader.timed("listing/page", query={"sort": sort}, day=TODAY, cutoff=cutoff)
        for bottle in [BOTTLES, 2 * BOTTLES]:
            reader.timed("bottles/dated", number=bottle, cutoff=cutoff)
        reader.timed("spreadsheet/text", query={}, day=TODAY, cutoff=cutoff)
    reader.timed("docket/count_to_review")
    review = reader.timed("corrections/review", number=correction)
    assert reader.timed("docket/list")[correction - 1]["reached"] == len(review["effects"])


def check_many_proposals(ann):
    """Piles them on bottles that have no dilutions, down the long chain, and on the first stock."""
    leaves = range(BOTTLES - 2_000, BOTTLES)
    links = range(BOTTLES + 1, 2 * BOTTLES, 20)
    for bottles in [leaves, links, [1] * 2_000]:
        for bottle in bottles:
            number = ann.call("corrections/propose", bottle=bottle, seen_version=2, recipe=stock(75), reason="Again")
        open_every_screen(ann, number)
    assert ann.call("docket/list")[-1]["reached"] == BOTTLES


def check():
    admin, ann = sign_in_both()
    check_large_family(admin, ann)
    check_long_chain(admin, ann)
    check_many_proposals(ann)


with_server(check)
