#!/usr/bin/env python3
"""Runs the built server with families of 10,000 bottles, and corrects their stocks."""
from concurrent.futures import ThreadPoolExecutor

from served import PASSWORD, Client, logged_after, signed_in, with_server

BOTTLES = 10_000
CHAIN = 200  # The first bottles are each diluted from the one before.
TODAY = "2027-01-01"
FLASK = {"volume": 100, "solvent": "Water", "prepared_on": "2020-03-01"}


def stock(purity):
    weighing = {"substance": "Caffeine", "mass": 100, "purity": purity}
    return {"name": "Stock", "method": {"weighing": weighing}} | FLASK


def dilution(source, aliquot):
    method = {"dilution": {"source": source, "aliquot": aliquot}}
    return {"name": "Dilution", "method": method} | FLASK


def fill(analyst, bottles=BOTTLES):
    analyst.call("bottles/record", recipe=stock(100))
    for source in range(1, CHAIN):
        analyst.call("bottles/record", recipe=dilution(source, 99))
    recipes = [dilution(i % CHAIN + 1, 10) for i in range(bottles - CHAIN)]
    with ThreadPoolExecutor(8) as pool:
        list(pool.map(lambda recipe: analyst.call("bottles/record", recipe=recipe), recipes))


def sign_in_both():
    admin = signed_in("admin@example.com")
    admin.call("people/invite", name="Ann", email="ann@example.com", role="analyst")
    Client().call("reset/set_password", code=logged_after("/reset#"), password=PASSWORD)
    return admin, signed_in("ann@example.com")


def check_large_family(admin, ann):
    fill(ann)

    number = ann.timed("corrections/propose", bottle=1, seen_version=1, recipe=stock(50), reason="Half")
    review = admin.timed("corrections/review", number=number)
    assert len(review["effects"]) == BOTTLES
    admin.timed("corrections/decide", number=number, seen=review["fingerprint"], verdict="approved")
    assert ann.timed("docket/list")[0]["reached"] == BOTTLES

    # The end of the chain has 0.99 to the power of 199, or 0.135333, of the stock's concentration.
    last = ann.timed("bottles/page", number=CHAIN)
    assert last["label"]["concentration"] == "67.667 mg/L"
    approved_at = last["history"][1]["signed"]["at"]
    earlier = ann.timed("listing/page", query={"search": "dilution"}, day=TODAY, cutoff=approved_at)
    assert earlier["total"] == BOTTLES - 1
    assert ",135.33," in ann.timed("spreadsheet/text", query={}, day=TODAY, cutoff=approved_at)

    # A new name is checked against every signature in the register.
    admin.timed("people/invite", name="Bo", email="bo@example.com", role="reviewer")


def check_long_searches(ann):
    """Fills each text of each query that goes through the bottles."""
    numbers = [str(number) for number in range(100_000)]
    for text in ["kind:" + ",kind:".join(numbers), " ".join(numbers), "中" * 300_000]:
        for size in [1_000, len(text)]:
            for field in ["filter", "search", "sort"]:
                for export in ["listing/page", "spreadsheet/text"]:
                    ann.timed_or_refused(export, query={field: text[:size]}, day=TODAY, cutoff=None)
            ann.timed_or_refused("listing/sources", search=text[:size], bottle=None)


def check_long_chain(admin, ann):
    first = last = ann.call("bottles/record", recipe=stock(100))
    for _ in range(BOTTLES - 1):
        last = ann.call("bottles/record", recipe=dilution(last, 99.99))

    # By these dates, every link was made after the stock had expired.
    expired = stock(50) | {"prepared_on": "2020-01-01", "use_by": "2020-02-01"}
    ann.timed("bottles/dispose", number=first + 1, act="discarded", reason="Used up")
    ann.timed("corrections/preview", bottle=first, typed=expired)
    number = ann.call("corrections/propose", bottle=first, seen_version=1, recipe=expired, reason="Half")
    review = admin.timed("corrections/review", number=number)
    assert [effect["generation"] for effect in review["effects"]] == list(range(BOTTLES))
    assert review["to_check"] == list(range(first + 1, last + 1))
    admin.timed("corrections/decide", number=number, seen=review["fingerprint"], verdict="approved")

    # 0.9999 to the power of 9,999 is 0.367898.
    label = ann.timed("bottles/page", number=last)["label"]
    assert (label["concentration"], label["expiry"], label["expiry_set_by"]) == ("183.95 mg/L", "2020-02-01", first)
    query = {"filter": "state:expired,mark:check_dates", "sort": "expiry"}
    assert ann.timed("listing/page", query=query, day=TODAY)["total"] == BOTTLES - 2


def check():
    admin, ann = sign_in_both()
    check_large_family(admin, ann)
    check_long_searches(ann)
    check_long_chain(admin, ann)


if __name__ == "__main__":
    with_server(check)
