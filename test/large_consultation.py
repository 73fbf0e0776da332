#!/usr/bin/env python3
"""Takes a large consultation through the built server, with the longest letter that's allowed."""
from concurrent.futures import ThreadPoolExecutor

from served import PLAN, TOWER, join, publish, send, server, shown_row, sign_in_lead, timed

RESIDENTS, LETTERS_EACH, PARAGRAPHS_EACH = 50, 10, 8
INVITATIONS = 500


def mark_junk(lead, plan):
    """Covers the most paragraphs that one account can send, a letter at a time."""
    junker = join("junker")
    for _ in range(LETTERS_EACH):
        letter = {"plan_id": plan, "letter_id": send(junker, plan, ["Junk."] * 100)[0]["letter_id"]}
        asked = [{"position": i, "times_uncovered": 0} for i in range(100)]
        timed(lead, "covering/mark_rest", **letter, asked=asked)
    opened = timed(lead, "desk/letter", **letter)
    assert opened["heading"]["author"]["email"] == "junker@example.com"
    assert [paragraph["coverage"] for paragraph in opened["paragraphs"]] == ["needs_none"] * 100


def cover_form_letter(lead, residents, text, per_letter, offer):
    """Links a row of copies to a new response, takes that back, and publishes it with a reused one."""
    plan = lead.call("plans/add", details=PLAN)
    for resident in residents:
        for number in range(LETTERS_EACH):
            at = send(resident, plan, [text.upper() if number % 2 else text] * per_letter)[0]
    count = len(residents) * LETTERS_EACH * per_letter
    opened = timed(lead, "desk/letter", plan_id=plan, letter_id=at["letter_id"])
    assert opened["copies"] == [count] * per_letter

    row, every_copy = shown_row(lead, plan, text), {"changed": count, "left_out": 0}
    assert timed(lead, "copy_rows/link_to_new", row=row, response=TOWER) == every_copy
    (linked,) = lead.call("responses/list", plan_id=plan)
    assert linked["residents"] == len(residents)
    assert timed(lead, "copy_rows/cover", row=shown_row(lead, plan, text), step={"unlink": linked["id"]}) == every_copy
    assert lead.call("desk/totals", plan_id=plan)["uncovered"] == count

    assert timed(lead, "copy_rows/link_to_reused", row=row, source=offer["source"]) == every_copy
    timed(lead, "covering/link_to_reused", at=at, source=offer["source"])
    (answer,) = publish(lead, plan)["answers"]
    assert (answer["response"], answer["residents"]) == (offer["response"], len(residents))


def remove_lead(lead):
    """Disables another lead while many invitations are open."""
    join("leaver")
    leaver = lead.call("people/list")[-1]["id"]
    lead.call("people/set_role", id=leaver, role="lead")
    addresses = [f"spare{number}@example.com" for number in range(INVITATIONS)]
    for address in addresses:
        lead.call("people/invite", name="Spare", email=address, role="planner")
    shown = timed(lead, "people/list")[0]["ends_invitations"]
    assert sorted(shown) == sorted(addresses)  # Those from one millisecond come in any order.
    timed(lead, "people/set_disabled", id=leaver, is_disabled=True, confirmed=shown)
    assert not any(person["is_invited"] for person in lead.call("people/list"))


def consult():
    lead = sign_in_lead()
    plan = lead.call("plans/add", details=PLAN)
    longest_response = {"text": "x" * 10_000, "outcome": "plan_stays"}
    responses = [
        lead.call("responses/add", plan_id=plan, response={"title": f"Point {i}", **longest_response})
        for i in range(100)
    ]

    # These come to 50,000 characters, with the empty lines between them.
    longest_letter = ["🏠" * 498] * 99 + ["🏠" * 500]
    author = join("author")
    paragraphs = send(author, plan, longest_letter)
    residents = [join(f"resident{number}") for number in range(RESIDENTS)]
    for resident in residents:
        for _ in range(LETTERS_EACH):
            paragraphs += send(resident, plan, ["Too tall. " * 50] * PARAGRAPHS_EACH)

    def link(at):
        lead.call("covering/link", at=at, response_id=responses[at["position"]])

    texts = timed(lead, "desk/uncovered", plan_id=plan, query={})["rows"]
    assert [text["uncovered"] for text in texts] == [len(paragraphs) - 100, 99, 1]
    assert len(timed(lead, "desk/letters", plan_id=plan)) == RESIDENTS * LETTERS_EACH + 1
    with ThreadPoolExecutor(8) as planners:
        list(planners.map(link, paragraphs))

    linked = timed(lead, "desk/linked_to", plan_id=plan, response_id=responses[0])
    assert linked["total"] == RESIDENTS * LETTERS_EACH + 1
    mark_junk(lead, plan)
    remove_lead(lead)

    answers = publish(lead, plan)["answers"]
    counts = [RESIDENTS + 1] * PARAGRAPHS_EACH + [1] * (100 - PARAGRAPHS_EACH)
    assert [answer["residents"] for answer in answers] == counts

    woven = timed(author, "letters/one", plan_id=plan, letter_id=paragraphs[0]["letter_id"])
    assert [paragraph["text"] for paragraph in woven["paragraphs"]] == longest_letter
    assert [paragraph["answers"][0]["id"] for paragraph in woven["paragraphs"]] == responses

    # The first row's request is over the usual 2 MB, and the second saves over the usual 64 MiB.
    # Each reuses a response from the plan that was published before it.
    next_plan = lead.call("plans/add", details=PLAN)
    for text, per_letter in [("Too tall. " * 49, 100), ("🏠" * 50_000, 1)]:
        latest = timed(lead, "reuse/offers", plan_id=next_plan)[0]
        cover_form_letter(lead, residents, text, per_letter, latest)
    offers = timed(lead, "reuse/offers", plan_id=next_plan)
    assert [offer["source"]["response_id"] for offer in offers[2:]] == responses
    timed(lead, "covering/link_to_reused", at=send(author, next_plan, ["No."])[0], source=offers[0]["source"])


with server():
    consult()
