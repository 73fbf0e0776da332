// The limits on what's typed. These write out each request, since the page's types wouldn't let
// them break a limit.
import test_tabs
import server/scenarios
import ./account_steps { joined, lead }
import ./main { play }
import ./plan_steps { open_plan }

with scenarios

table Limited    | limit: Int | route: Str      | request: Str {
  plan_title     | 120        | "plans/add"     | `{"details":{"title":"TEXT","summary":"No.","last_day":"2027-03-02"}}`
  summary        | 4_000      | "plans/add"     | `{"details":{"title":"No","summary":"TEXT","last_day":"2027-03-02"}}`
  subject        | 120        | "letters/send"  | `{"plan_id":"PLAN","letter":{"subject":"TEXT","body":"No."}}`
  response_title | 120        | "responses/add" | `{"plan_id":"PLAN","response":{"title":"TEXT","text":"No.","outcome":"plan_stays"}}`
  response_text  | 10_000     | "responses/add" | `{"plan_id":"PLAN","response":{"title":"No","text":"TEXT","outcome":"plan_stays"}}`
  amendment      | 1_000      | "responses/add" | `{"plan_id":"PLAN","response":{"title":"No","text":"No.","outcome":{"plan_changes":"TEXT"}}}`
}

test "each text is taken at its limit in characters, and refused with one more" {
  play(() => {
    (lotte, ann) = (lead(), joined("ann"))
    for field in Limited.all {
      sender = if field is :subject { ann } else { lotte }
      for (size, status) in [(field.limit + 1, 400), (field.limit, 200)] {
        request = field.request.replace("PLAN", open_plan(lotte)).replace("TEXT", "é".repeat(size))
        expect (field, sender.post("/_calls/{field.route}", request).status()) == (field, status)
      }
    }
  })
}

test "a link to a draft plan has to be secure" with test_tabs {
  play(() => {
    lotte = lead()
    tab = lotte.open_tab("/plans/{open_plan(lotte)}/edit")
    tab.type("Link to the draft plan (optional)", "http://plans.example")
    tab.click("Save")
    expect tab.is_visible("Enter an address that begins with https://.")
  })
}
