import test_tabs { css, open_tab }
import server/scenarios
import ./account { join_by_form }
import ./main { play }

with scenarios

test "a new server has an empty board, to which joining leads back" with test_tabs {
  play(() => {
    tab = open_tab("/")
    expect tab.is_visible("No plans are out for consultation yet.")
    tab.click("Sign in or join")
    join_by_form(tab, "Anouk")
    expect tab.address() == "/" and tab.has_text(css("header"), "Anouk")
  })
}
