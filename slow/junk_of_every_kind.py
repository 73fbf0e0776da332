#!/usr/bin/env python3
"""Tries each way that junk can be costly, within the limits. It takes some minutes.

Run it in an empty folder, with PROGRAM and PORT set. If OLD_PROGRAM is an earlier release, the
letters that it saves are tried too.
"""
import os
import shutil
import sys
from concurrent.futures import ThreadPoolExecutor
from pathlib import Path

sys.path.append(str(Path(__file__).resolve().parent.parent / "test"))
from chromium import chromium
from junk_steps import NOTES, TOO_TALL, answer, consult, figures, fill, link_row, look, quickly
from served import PLAN, join, publish, send, server, sign_in_lead

COSTLY = {
    "notes, and then the number": lambda number: f"{NOTES}{number}",
    "the letters that are searched for": lambda number: "ţöŕèñ"[::-1] * 9_998 + str(number),
    "syllables": lambda number: "".join(map(chr, range(0xAC00, 0xAC00 + 9_998))) * 5 + str(number),
    "marks to sort": lambda number: f"{number}" + "\u0e48\u0e38" * 24_995,
    "joiners": lambda number: f"{number}ب" + "\u200d" * 49_990 + "ب",
    "spaces": lambda number: "a\u2003" * 24_995 + str(number),
}


def padded_copies(tab):
    """Eve's letters are all copies of Ann's, so they're listed, linked and counted with it."""
    lead = sign_in_lead()
    plan, by_ann, _ = fill(lead, lambda _: TOO_TALL + "\U000e0020" * 49_980)
    for path, selector in [("uncovered", ".words"), (f"copies/{by_ann['letter_id']}/1", ".copy-rows")]:
        with quickly(path):
            tab.open(lead, f"/desk/{plan}/{path}", selector)
    assert link_row(lead, plan) == 1502
    assert figures(publish(lead, plan)) == (152, 1502, [152])


def countless_paragraphs(tab):
    """Three million different paragraphs are too many for the tab, but a letter can still be covered."""
    lead = sign_in_lead()
    plan = lead.call("plans/add", details=PLAN)
    (by_ann,) = send(join("ann"), plan, [TOO_TALL])

    def send_ten(account):
        eve = join("Eve", f"eve+{account}@example.com", network=account // 500)
        for letter in range(10):
            send(eve, plan, [f"{account} {letter} {i}" for i in range(100)])

    with ThreadPoolExecutor(4) as senders:
        list(senders.map(send_ten, range(3_000)))
    with quickly("The list of letters"):
        tab.open(lead, f"/desk/{plan}/letters", ".row-link")
    with quickly("Ann's letter"):
        tab.open(lead, f"/desk/{plan}/letters/{by_ann['letter_id']}", ".words")
    with quickly("Covering it"):
        tab.run("() => [...document.querySelectorAll('button')].find(it => it.innerText == 'Needs none').click()")
        tab.wait_for(".workbench > li:not(.uncovered)")
    with quickly("Its copies"):
        tab.run("() => document.querySelector('.copies-link').click()")
        tab.wait_for(".copy-rows")


def saved_by_old_program(tab):
    with server(os.environ["OLD_PROGRAM"]):
        plan, by_ann, by_eve = fill(sign_in_lead(), lambda number: f"{number}{NOTES}")
    with server():
        lead = sign_in_lead()
        look(tab, lead, plan, by_ann, by_eve)
    with quickly("The next start"), server():
        pass
    with server():
        answer(lead, plan, by_eve)


def start_afresh(name):
    print(f"## {name}")
    shutil.rmtree("data", ignore_errors=True)


assert not Path("data").exists(), "Run this in an empty folder."
with chromium() as tab:
    for name, junk in COSTLY.items():
        start_afresh(name)
        with server():
            consult(tab, junk)
    for attack in [padded_copies, countless_paragraphs]:
        start_afresh(attack.__name__)
        with server():
            attack(tab)
    if "OLD_PROGRAM" in os.environ:
        start_afresh("an earlier release's letters")
        saved_by_old_program(tab)
