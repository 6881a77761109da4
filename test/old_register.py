#!/usr/bin/env python3
"""Opens a register that the release before shelf life saved, and plays the ticket's case 8.

In it, Ann has recorded a stock and its dilution, and has proposed a purity of 98 % for the stock.
"""
import pathlib
import tarfile

from served import signed_in, with_server

TODAY = "2027-01-08"


def last_cells(reader):
    """Returns each bottle's "Prepared on", "Expiry", "State", "Check dates" and "Sample"."""
    sheet = reader.call("spreadsheet/text", query={"sort": "code"}, day=TODAY, cutoff=None)
    return [line.split(",")[-5:] for line in sheet.splitlines()[1:]]


def deeds(reader, bottle):
    return [event["deed"] for event in reader.call("bottles/page", number=bottle)["history"]]


def approve(reviewer, number):
    seen = reviewer.call("corrections/review", number=number)["fingerprint"]
    reviewer.call("corrections/decide", number=number, seen=seen, verdict="approved")


def correct(analyst, reviewer, bottle, **changes):
    page = analyst.call("bottles/page", number=bottle)
    recipe = page["recipe"] | changes
    number = analyst.call("corrections/propose", bottle=bottle, seen_version=page["version"], recipe=recipe, reason="Misread")
    approve(reviewer, number)


def check():
    admin, ann = signed_in("admin@example.com"), signed_in("ann@example.com")
    assert last_cells(ann) == [["", "", "In use", "No", "No"]] * 2
    assert deeds(ann, 1) == [{"recorded": "1000.0 mg/L"}]
    assert deeds(ann, 2) == [{"recorded": "100.00 mg/L"}]

    # The old proposal can be amended, and amended back, without being given dates.
    proposed = ann.call("amendments/standing", number=1)["recipe"]
    for seen, recipe in enumerate([proposed | {"name": "Amended"}, proposed]):
        ann.call("amendments/amend", number=1, seen_count=seen, recipe=recipe, note="Misread")

    approve(admin, 1)
    assert ann.call("bottles/page", number=2)["label"]["concentration"] == "98.000 mg/L"
    correct(ann, admin, 2, name="Corrected without dates")

    correct(ann, admin, 1, prepared_on="2026-12-01", use_by="2026-12-31")
    expiry = {"label": "Expiry", "was": "none", "now": "31 December 2026", "is_in_words": False}
    assert deeds(ann, 2)[-1]["corrected"][0] == [expiry]
    assert last_cells(ann) == [["2026-12-01", "2026-12-31", "Expired", "No", "No"], ["", "2026-12-31", "Expired", "No", "No"]]


with tarfile.open(pathlib.Path(__file__).parent / "data" / "before_shelf_life.tar.gz") as saved:
    saved.extractall()
with_server(check)
