#!/usr/bin/env python3
"""Opens every screen with 4,500 proposals waiting, in the register that large_register.py makes.

It can take over a minute. README.md says how to run it.
"""
import pathlib
import sys

sys.path.insert(0, str(pathlib.Path(__file__).parent.parent / "test"))

from large_register import BOTTLES, check_large_family, check_long_chain, sign_in_both
from served import with_server
from waiting_proposals import check_many_proposals


def check():
    admin, ann = sign_in_both()
    check_large_family(admin, ann)
    check_long_chain(admin, ann)
    check_many_proposals(ann, BOTTLES)


with_server(check)
