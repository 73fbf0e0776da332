// Scenes have no layout, so these check what each screen gives the browser to draw.
// test/reading_order.py measures what it then does with that.
import test_tabs { BrowserTab, css }
import server/scenarios
import ./account { joined, joined_as }
import ./covering
import ./main { play }
import ./people { id_of }
import ./town { browse, lead, open_plan, publishing_call, tower, write }

with scenarios

// Unicode's Bidi_Control characters
const controls =
  "\u{61c}\u{200e}\u{200f}\u{202a}\u{202b}\u{202c}\u{202d}\u{202e}\u{2066}\u{2067}\u{2068}\u{2069}"

// All that's on each screen that Lotte or Eve can reach, both before and after publishing. Eve
// types `words` wherever she can, and is then made a planner, whose name is on what she edits.
fn every_screen(words: Str, look_at: fn(BrowserTab) -> Text) -> List<Text> {
  (lotte, eve) = (lead(), joined_as("eve", words))
  plan = open_plan(lotte)
  at = write(eve, plan, [words], words)[0]
  again = write(joined("ann"), plan, [words], "Me too")[0]
  desk_tabs = ["uncovered", "responses", "publish"].map(name => Text("/desk/{plan}/{name}"))
  var seen = List<Text>()
  for path in ["letters/{at.letter_id}", "copies/{at.letter_id}/1"] {
    for button in ["New response", "Reuse a response"] {
      tab = lotte.open_tab("/desk/{plan}/{path}")
      tab.click(button)
      seen.push(look_at(tab))
      tab.close()
    }
  }

  for is_published in [false, true] {
    if is_published {
      lotte.send(Server.people.set_role(id_of(lotte, "eve"), :planner))
      eve.send(Server.covering.link_to_new(at, tower))
      lotte.send(Server.covering.set_needs_none(again, true))
      lotte.send(publishing_call(lotte, plan))
    }

    for reader in [eve, lotte] {
      seen.append(browse(reader.open_tab("/"), desk_tabs, look_at))
    }
  }

  seen
}

test "no screen passes on a direction mark that a resident typed" with test_tabs {
  set_time_limit(2m)
  play(() => {
    seen = every_screen("Too {controls}tall.", tab => tab.screen()).join("\n")
    expect seen.lines().filter(line => controls.chars.any(mark => line.contains("{mark}"))) == []
    expect seen.contains("Too tall.")
  })
}
