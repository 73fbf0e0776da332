import test_tabs { css, open_tab }
import server/scenarios { day, move_clock }
import ./account_steps { join_by_form, lead, planner }
import ./main { play }
import ./plan_steps { harbor, open_plan }

with scenarios

test "a new server has an empty board, to which joining leads back" with test_tabs {
  play(() => {
    tab = open_tab("/")
    expect tab.is_visible("No plans are out for consultation yet.")
    tab.click("Sign in or join")
    join_by_form(tab, "Anouk")
    expect tab.address() == "/" and tab.has_text(css("header"), "Anouk")
  })
}

test "a lead opens a plan and edits it, and a visitor reads it" with test_tabs {
  play(() => {
    tab = lead().open_tab("/")
    tab.click("Add a plan")
    tab.type("Title", "Harbor")
    tab.type("What the draft proposes", "Homes on the quay.")
    tab.type("Link to the draft plan (optional)", "https://plans.example/harbor")
    tab.type("Last day for letters", "2027-02-28")
    tab.click("Open for letters")
    expect tab.is_visible("That day has passed. Choose today or a later day.")
    tab.type("Last day for letters", "2027-04-12")
    tab.click("Open for letters")
    tab.click("Edit plan")
    tab.type("Title", "Old Harbor")
    tab.click("Save")

    visitor = open_tab("/", browser: "visitor")
    expect visitor.texts(css(".plan-card .badge")) == ["Open for letters"]
    expect not visitor.is_visible("Add a plan")
    visitor.click("Old Harbor")
    expect visitor.is_visible("Homes on the quay.") and not visitor.is_visible("Edit plan")
    expect visitor.is_visible("Write by April 12, 2027")
    expect visitor.attribute("Read the draft plan", "href") == "https://plans.example/harbor"
  })
}

test "a planner can't open or edit a plan" {
  play(() => {
    (plan, piet) = (open_plan(lead()), planner("piet"))
    expect piet.send(Server.plans.add(harbor)) fails e and e.kind is :forbidden
    expect piet.send(Server.plans.update(plan, Edit.of(harbor, harbor))) fails e
      and e.message == "Only a lead planner can do that."
  })
}

test "after its last day a plan can still be corrected, and a later day opens it again" {
  play(() => {
    lotte = lead()
    plan = open_plan(lotte)
    move_clock(day * 3)
    renamed = PlanDetails { ..harbor, title: "Old Harbor" }
    _ = lotte.send(Server.plans.update(plan, Edit.of(harbor, renamed)))
    expect lotte.send(Server.plans.one(plan)).phase == :answering

    yesterday = PlanDetails { ..renamed, last_day: harbor.last_day.with_day(3) }
    expect lotte.send(Server.plans.update(plan, Edit.of(renamed, yesterday))) fails e
      and e.message.contains("That day has passed")
    today = PlanDetails { ..renamed, last_day: harbor.last_day.with_day(4) }
    _ = lotte.send(Server.plans.update(plan, Edit.of(renamed, today)))
    expect lotte.send(Server.plans.one(plan)).phase == :open
  })
}
