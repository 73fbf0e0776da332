// Follows README.md's example, so that its labels and its answer stay true.
import test_tabs { css, open_tab }
import server/scenarios
import ./account_steps { join_by_form, sign_in_by_form }
import ./main { play }

test "the example takes a plan from opening to an answered letter" with scenarios, test_tabs {
  play(() => {
    lead = open_tab("/")
    lead.click("Sign in or join")
    sign_in_by_form(lead, "admin", "a-password")
    lead.click("Add a plan")
    lead.type("Title", "Harbor")
    lead.type("What the draft proposes", "Homes on the quay.")
    lead.type("Last day for letters", "2027-03-02")
    lead.click("Open for letters")

    ann = open_tab("/", browser: "private")
    ann.click("Write a letter")
    join_by_form(ann, "Ann")
    ann.type("Subject", "The tower")
    ann.type("Your letter", "Dear council,\n\nThe tower is too tall.")
    ann.click("Send letter")

    for label in ["Open the desk", "The tower"] { lead.click(label) }
    lead.click(css("#paragraph-1 button", text: "Needs none"))
    lead.click("New response")
    lead.type("The point that's raised", "Height")
    lead.type("The town's response", "You're right.")
    lead.click("Yes, the plan changes")
    lead.type("What changes", "Two floors lower.")
    for label in ["Save response", "Publish", "Publish the answers", "Publish now"] {
      lead.click(label)
    }

    for label in ["My letters", "The tower"] { ann.click(label) }
    expect ann.texts(css(".paragraphs :is(p, small, h2, .badge)")) == [
      "Dear council,",
      "Read, and needs no response.",
      "The tower is too tall.",
      "Response 1: Height",
      "Plan changes",
      "You're right.",
      "What changes: Two floors lower.",
      "Only you raised this point.",
    ]
  })
}
