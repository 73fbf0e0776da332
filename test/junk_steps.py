"""The steps of a consultation that's full of junk, for junk.py and slow/junk_of_every_kind.py."""
import time
from concurrent.futures import ThreadPoolExecutor
from contextlib import contextmanager

from chromium import chromium
from served import PLAN, TOWER, join, publish, send, shown_row, sign_in_lead

TOO_TALL = "De toren is te hoog."
NOTES = "\U0001d160" * 49_990


@contextmanager
def quickly(what):
    start = time.monotonic()
    yield
    seconds = time.monotonic() - start
    print(f"{what}: {seconds:.1f} s")
    assert seconds < 5, what


def fill(lead, junk):
    """Ann objects, Eve sends `junk` of the numbers 1 to 1500, and Bob repeats Ann's words."""
    plan = lead.call("plans/add", details=PLAN)

    def send_ten(account):
        eve = join("Eve", f"eve+{account + 1}@example.com")
        return [send(eve, plan, [junk(10 * account + i + 1)])[0] for i in range(10)]

    (by_ann,) = send(join("ann"), plan, [TOO_TALL])
    with ThreadPoolExecutor(4) as senders:
        by_eve = sum(senders.map(send_ten, range(150)), [])
    send(join("bob"), plan, [TOO_TALL])
    return plan, by_ann, by_eve


def look(tab, lead, plan, by_ann, by_eve):
    for what, path, selector in [
        ("Ann's letter", f"letters/{by_ann['letter_id']}", ".copies-link"),
        ("Eve's letter", f"letters/{by_eve[-1]['letter_id']}", ".words"),
        ("Ann's copies", f"copies/{by_ann['letter_id']}/1", ".copy-rows"),
        ("Eve's copies", f"copies/{by_eve[-1]['letter_id']}/1", ".copy-rows"),
        ("The tab", "uncovered", ".excerpts .words"),
    ]:
        with quickly(what):
            tab.open(lead, f"/desk/{plan}/{path}", selector)
    with quickly("Its search"):
        tab.type("input[type=search]", "toren")
        tab.wait_for(".excerpts > li:only-child")
    assert tab.from_the_left(".excerpts li > div > *") == ["Detorenistehoog.", "2uncovered,from2residents"]

    listed = lead.call("desk/uncovered", plan_id=plan, query={})
    assert (listed["total"], listed["rows"][0]["oldest"]["paragraph"]["at"]) == (1501, by_ann)


def link_row(lead, plan):
    return lead.call("copy_rows/link_to_new", row=shown_row(lead, plan, TOO_TALL), response=TOWER)["changed"]


def figures(report):
    """Gives its residents and letters, and how many raised each response."""
    return report["totals"]["residents"], report["totals"]["letters"], [it["residents"] for it in report["answers"]]


def answer(lead, plan, by_eve):
    assert link_row(lead, plan) == 2
    for at in by_eve:
        asked = [{"position": 0, "times_uncovered": 0}]
        lead.call("covering/mark_rest", plan_id=plan, letter_id=at["letter_id"], asked=asked)
    assert figures(publish(lead, plan)) == (152, 1502, [2])


def consult(tab, junk):
    lead = sign_in_lead()
    plan, by_ann, by_eve = fill(lead, junk)
    look(tab, lead, plan, by_ann, by_eve)
    answer(lead, plan, by_eve)
