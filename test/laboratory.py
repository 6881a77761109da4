"""What the scripts share: the work that people do in the register, and families of any size."""
import csv
import io
from concurrent.futures import ThreadPoolExecutor

from served import PASSWORD, Client, logged_after, signed_in

TODAY = "2027-01-08"
FAR_FUTURE = "9000-01-01T00:00:00Z"  # A cutoff that has the server copy the whole register.
LARGE_FAMILY = 10_000
TRUNK = 200  # A wide family's first bottles are each diluted from the one before.
FLASK = {"volume": 100, "solvent": "Water", "prepared_on": "2020-03-01"}


def stock(purity):
    weighing = {"substance": "Caffeine", "mass": 100, "purity": purity}
    return {"name": "Stock", "method": {"weighing": weighing}} | FLASK


def dilution(source, aliquot):
    method = {"dilution": {"source": source, "aliquot": aliquot}}
    return {"name": "Dilution", "method": method} | FLASK


# By these dates, every dilution was made after the stock had expired.
EXPIRED_STOCK = stock(50) | {"prepared_on": "2020-01-01", "use_by": "2020-02-01"}


def admin_and_analyst():
    admin = signed_in("admin@example.com")
    admin.call("people/invite", name="Ann", email="ann@example.com", role="analyst")
    Client().call("reset/set_password", code=logged_after("/reset#"), password=PASSWORD)
    return admin, signed_in("ann@example.com")


def record_wide_family(analyst, size):
    """Fills an empty register with a stock, a trunk of dilutions, and the rest diluted from those."""
    record_chain(analyst, TRUNK, aliquot=99)
    recipes = [dilution(i % TRUNK + 1, 10) for i in range(size - TRUNK)]
    with ThreadPoolExecutor(8) as pool:
        list(pool.map(lambda recipe: analyst.call("bottles/record", recipe=recipe), recipes))


def record_chain(analyst, size, aliquot=99.99):
    """Each bottle is diluted from the one before. Returns the first number and the last."""
    first = last = analyst.call("bottles/record", recipe=stock(100))
    for _ in range(size - 1):
        last = analyst.call("bottles/record", recipe=dilution(last, aliquot))
    return first, last


def propose(analyst, bottle, recipe, version=1):
    """Returns the correction's number."""
    return analyst.timed("corrections/propose", bottle=bottle, seen_version=version, recipe=recipe, reason="Misread")


def approve(reviewer, number):
    """Returns the review that was approved."""
    review = reviewer.timed("corrections/review", number=number)
    reviewer.timed("corrections/decide", number=number, seen=review["fingerprint"], verdict="approved")
    return review


def sheet_rows(reader, cutoff=None):
    """Returns the spreadsheet's headings, and then each bottle's cells in the order of their numbers."""
    return parsed_sheet(reader.timed("spreadsheet/text", query={"sort": "code"}, day=TODAY, cutoff=cutoff))


def parsed_sheet(text):
    return list(csv.reader(io.StringIO(text)))
