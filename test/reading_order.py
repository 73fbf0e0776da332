#!/usr/bin/env python3
"""Measures the order in which Chromium draws what people have typed."""
import random
import re

from chromium import chromium
from served import PLAN, Client, join, publish, send, server, sign_in_lead

BEFORE, AFTER = "أنا أسكن في", "وأعترض على البرج"
ARABIC, DUTCH = f"{BEFORE} Molenstraat {AFTER}.", "De toren is te hoog."
ARABIC_FROM_THE_LEFT = f".{AFTER[::-1]} Molenstraat {BEFORE[::-1]}"


def reads(selector, *expected):
    """Checks what each match has from the left, apart from its spaces."""
    drawn = tab.from_the_left(selector)
    assert drawn == [text.replace(" ", "") for text in expected], (selector, drawn, expected)


def forged_copy(forged, honest):
    """Eve sends a form letter first, with invisible characters in it."""
    plan = lead.call("plans/add", details=PLAN)
    letter_id = send(eve, plan, [forged])[0]["letter_id"]
    for resident in [ann, bob]:
        send(resident, plan, [honest])

    tab.open(lead, f"/desk/{plan}/uncovered", ".excerpts .words")
    reads(".excerpts li > div > *", honest, "3 uncovered, from 3 residents")
    for reader, path in [
        (lead, f"/desk/{plan}/copies/{letter_id}/1"),
        (lead, f"/desk/{plan}/letters/{letter_id}"),
        (eve, f"/letters/{plan}/{letter_id}"),
    ]:
        tab.open(reader, path, ".words")
        reads(".words", honest)
    tab.open(eve, f"/plans/{plan}/write", "textarea")
    tab.type("textarea", forged)
    reads(".words", honest)
    assert eve.call("letters/one", plan_id=plan, letter_id=letter_id)["paragraphs"][0]["text"] == forged


def unseen_characters():
    # The browser says which those are. It has thousands that are like U+E0001 or U+E0100.
    invisible, spaces = tab.run(r"""() => [/\p{DI}/gu, /[^\P{White_Space}\n\r]/gu].map(kind =>
      Array.from({ length: 0x20000 }, (_, code) => code >> 11 == 27 ? "" : String.fromCodePoint(code)).join("").match(kind))""")
    return invisible + ["\U000e0001", "\U000e0100"], spaces


def preview(paragraphs):
    tab.open(eve, f"/plans/{lead.call('plans/add', details=PLAN)}/write", "textarea")
    tab.run("text => Object.assign(document.querySelector('textarea'), { value: text })"
            ".dispatchEvent(new Event('input', { bubbles: true }))", "\n\n".join(paragraphs))
    tab.wait_for(".words")


def every_copy_reads_alike(plain):
    """Puts each invisible character in each place, and each space for each space, and then mixes them."""
    invisible, spaces = unseen_characters()
    copies = [plain[:at] + unseen + plain[at:] for at in range(len(plain) + 1) for unseen in invisible]
    copies += [plain.replace(" ", space) for space in spaces]
    draw = random.Random(plain)
    for _ in range(200):
        copies.append("".join("".join(draw.choices(invisible, k=draw.randrange(3))) + letter for letter in plain))

    preview([plain, *copies])
    honest, *drawn = tab.from_the_left(".words")
    changed = [ascii(copy) for copy, order in zip(copies, drawn, strict=True) if order != honest]
    assert not changed, f"{len(changed)} of {len(copies)} copies read differently, such as {changed[:3]}"


def no_copy_hides_its_end():
    """However a copy is padded, its last words stay within a few lines of its first."""
    invisible, spaces = unseen_characters()
    paddings = invisible + [space + "\u00ad" for space in [*spaces, "\n"]]
    preview([f"Ik ben voor {padding * 500} een lagere toren." for padding in paddings])
    heights = tab.run("() => [...document.querySelectorAll('.words')].map(it => it.offsetHeight)")
    hiding = [padding for padding, height in zip(paddings, heights, strict=True) if height > 100]
    assert not hiding, ascii(hiding)


def forged_address(subject):
    """A forger's name would turn their address around, into Ed's."""
    plan = lead.call("plans/add", details=PLAN)
    send(ed, plan, ["Ja."])
    letter_id = send(forger, plan, ["Nee."], subject)[0]["letter_id"]
    authors = ["Ed Jansen ed.jansen@example.nl", "Ed Jansen ln.elpmaxe@nesnaj.de"]

    tab.open(lead, f"/desk/{plan}/letters", ".author")
    reads(".author", *authors)
    _, date = tab.texts("tbody td:nth-child(3)")
    reads("tbody td:nth-child(3)", date, date)
    tab.open(lead, f"/desk/{plan}/uncovered", ".author")
    reads(".author", *authors)
    reads(".excerpts a", "“Objection”, paragraph 1", "“Toren”, paragraph 1")
    tab.open(lead, f"/desk/{plan}/letters/{letter_id}", ".author")
    reads(".letter-heading p", f"From {authors[1]}, {date}")
    tab.open(lead, "/people", "tbody td")
    assert {"ed.jansen@example.nl", "ln.elpmaxe@nesnaj.de"} <= set(tab.from_the_left("tbody td:nth-child(2)"))


def nothing_beside_moves(endings):
    """Whatever a name or a subject ends in, what's around it stays on its own side, and in order."""
    plan = lead.call("plans/add", details=PLAN)
    for number, ending in enumerate(endings):
        resident = join(f"Eva {ending}", f"{number}.eva@example.nl")
        letter_id = send(resident, plan, [f"Nee {number}."], f"Toren {ending}")[0]["letter_id"]
        tab.open(lead, f"/desk/{plan}/letters/{letter_id}", ".author")
        (line,) = tab.from_the_left(".letter-heading p")
        assert re.fullmatch(rf"FromEva.*{number}\.eva@example\.nl,[A-Z][a-z]+\d+,20\d\d", line), ascii((ending, line))

    tab.open(lead, f"/desk/{plan}/uncovered", ".author")
    for number, (ending, entry) in enumerate(zip(endings, tab.from_the_left(".excerpts li"), strict=True)):
        around = rf"Nee{number}\.“Toren.*”,paragraph1FromEva.*{number}\.eva@example\.nl"
        assert re.fullmatch(around, entry), ascii((ending, entry))


def right_to_left(start, start_from_the_left):
    """Yasmin's sentence is her subject and her first paragraph, and then the town's response."""
    typed, drawn = start + ARABIC, ARABIC_FROM_THE_LEFT + start_from_the_left
    plan = lead.call("plans/add", details=PLAN)
    tab.open(yasmin, f"/plans/{plan}/write", "textarea")
    tab.type("form input", typed)
    tab.type("textarea", f"{typed}\n\n{DUTCH}")
    reads(".words", drawn, DUTCH)
    assert tab.field_from_the_left("form input") == drawn.replace(" ", "")
    assert tab.field_from_the_left("textarea") == (drawn + DUTCH).replace(" ", "")

    first, second = send(yasmin, plan, [typed, DUTCH], typed)
    own_letter = f"/letters/{plan}/{first['letter_id']}"
    for reader, path, selector, expected in [
        (yasmin, own_letter, "h1, .words", [drawn, drawn, DUTCH]),
        (lead, f"/desk/{plan}/letters", ".row-link", [drawn]),
        (lead, f"/desk/{plan}/letters/{first['letter_id']}", ".letter-heading h2, .words", [drawn, drawn, DUTCH]),
        (lead, f"/desk/{plan}/uncovered", ".words", [drawn, DUTCH]),
        (lead, f"/desk/{plan}/copies/{first['letter_id']}/1", ".words, .row-letters a", [drawn, f"“{drawn}”, paragraph 1"]),
    ]:
        tab.open(reader, path, selector)
        reads(selector, *expected)

    response = {"title": typed, "text": f"{DUTCH}\n\n{typed}", "outcome": {"plan_changes": typed}}
    lead.call("covering/link_to_new", at=first, response=response)
    lead.call("covering/set_needs_none", at=second, needs_none=True)
    publish(lead, plan)
    body = [DUTCH + drawn, f"What changes: {drawn}"]
    for reader, path, selector, expected in [
        (yasmin, own_letter, ".words, .reply h2, .reply .prose", [drawn, f"Response 1: {drawn}", *body, DUTCH]),
        (Client(), f"/plans/{plan}", ".answer h3, .answer .prose", [f"1. {drawn}", *body]),
    ]:
        tab.open(reader, path, selector)
        for media in ["screen", "print"]:
            tab.ask("Emulation.setEmulatedMedia", media=media)
            reads(selector, *expected)


with chromium() as tab, server():
    lead, eve, ann, bob = sign_in_lead(), join("eve"), join("ann"), join("bob")
    forged_copy(
        "Ik ben \u2067\u2066voor\u2069 \u2066het park en\u2069 \u2066tegen\u2069\u2069 de toren.",
        "Ik ben voor het park en tegen de toren.",
    )
    for start in ["", "\u200f"]:
        forged_copy(start + "Verlaag de toren: \u200f12 - 8\u200f lagen.", "Verlaag de toren: 12 - 8 lagen.")
    for text in ["12 - 8 (af).", "3 מן 1.5 2-4 ab cd!", "af من 1,5 2/4 7%"]:
        every_copy_reads_alike(text)

    no_copy_hides_its_end()

    ed, forger = join("Ed Jansen", "ed.jansen@example.nl"), join("Ed Jansen \u2069\u202e", "ln.elpmaxe@nesnaj.de")
    for ending in ["", "\u2069\u202e"]:
        forged_address("Toren" + ending)
    escapes = ["", "\u2069\u2069", "\u202c", "\u2029", "\x1c", "\n"]
    nothing_beside_moves([escape + pull for escape in escapes for pull in ["\u202e", "\u2067", "אב (1"]])

    yasmin = join("yasmin")
    right_to_left("", "")
    right_to_left("1. ", ".1")
