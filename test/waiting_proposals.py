#!/usr/bin/env python3
"""Opens every screen with 4,125 proposals waiting, on two families of 2,500 bottles.

Recording bottles is what takes the time, so slow/many_proposals.py does this with 10,000 in each.
"""
from backlog import check_backlog
from served import with_server

with_server(lambda: check_backlog(2_500))
