#!/usr/bin/env python3
"""Opens a register that was saved before bottles had dates, and amends and corrects it.

In it, Ann has recorded a stock and its dilution, and has proposed a purity of 98 % for the stock.
"""
from laboratory import approve, propose, sheet_rows
from served import signed_in, unpack, with_server


def last_cells(reader):
    """Returns each bottle's "Prepared on", "Expiry", "State", "Check dates" and "Sample"."""
    return [cells[-5:] for cells in sheet_rows(reader)[1:]]


def deeds(reader, bottle):
    return [event["deed"] for event in reader.call("bottles/page", number=bottle)["history"]]


def correct(analyst, reviewer, bottle, **changes):
    page = analyst.call("bottles/page", number=bottle)
    approve(reviewer, propose(analyst, bottle, page["recipe"] | changes, page["version"]))


def check():
    admin, ann = signed_in("admin@example.com"), signed_in("ann@example.com")
    assert last_cells(ann) == [["", "", "In use", "No", "No"]] * 2
    assert deeds(ann, 1) == [{"recorded": "1000.0 mg/L"}]
    assert deeds(ann, 2) == [{"recorded": "100.00 mg/L"}]

    # The old proposal can be amended, and amended back, without being given dates.
    proposed = ann.call("amendments/standing", number=1)["recipe"]
    for seen, recipe in enumerate([proposed | {"name": "Amended"}, proposed]):
        ann.call("amendments/amend", number=1, seen_count=seen, recipe=recipe, note="Misread")

    approve(admin, 1)
    assert ann.call("bottles/page", number=2)["label"]["concentration"] == "98.000 mg/L"
    correct(ann, admin, 2, name="Corrected without dates")

    correct(ann, admin, 1, prepared_on="2026-12-01", use_by="2026-12-31")
    expiry = {"label": "Expiry", "was": "none", "now": "31 December 2026"}
    assert deeds(ann, 2)[-1]["corrected"][0] == [expiry]
    assert last_cells(ann) == [["2026-12-01", "2026-12-31", "Expired", "No", "No"], ["", "2026-12-31", "Expired", "No", "No"]]


unpack("before_shelf_life.tar.gz")
with_server(check)
