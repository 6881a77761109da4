#!/usr/bin/env python3
"""Opens a register that the release before the "Sample" column saved, and compares their answers.

It has the sample, a real B-018, and an amended correction of B-001's name. said.json is what that
release gave for the spreadsheet, and for each bottle and correction.
"""
import json
import pathlib

from laboratory import parsed_sheet, sheet_rows
from served import signed_in, unpack, with_server


def check_same(was, now):
    """An answer may have gained a field, and an ancestor's summary now comes in parts."""
    if isinstance(was, dict):
        if "summary" in was:
            now["summary"] = "; ".join("{label} {was} → {now}".format(**it) for it in now["differences"])
        for field in was:
            check_same(was[field], now[field])
    elif isinstance(was, list):
        assert len(was) == len(now), (was, now)
        for pair in zip(was, now):
            check_same(*pair)
    else:
        assert was == now, (was, now)


def check():
    ann = signed_in("ann@example.com")
    said = json.loads(pathlib.Path("said.json").read_text(encoding="utf-8"))
    check_same(said["bottles"], [ann.call("bottles/page", number=n) for n in range(1, 19)])
    check_same(said["corrections"], [ann.call("corrections/review", number=n) for n in range(1, 8)])

    marks = ["Sample"] + ["Yes"] * 17 + ["No"]
    assert sheet_rows(ann) == [cells + [mark] for cells, mark in zip(parsed_sheet(said["sheet"]), marks)]


unpack("before_sample_column.tar.gz")
with_server(check)
