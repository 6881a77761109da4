#!/usr/bin/env python3
"""Opens every screen with 4,500 proposals waiting, on two families of 10,000 bottles.

It can take over a minute. README.md says how to run it.
"""
import pathlib
import sys

sys.path.insert(0, str(pathlib.Path(__file__).parent.parent / "test"))

from backlog import check_backlog
from laboratory import LARGE_FAMILY
from served import with_server

with_server(lambda: check_backlog(LARGE_FAMILY))
