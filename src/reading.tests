// Scenes have no layout, so these check what each screen gives the browser to draw.
// test/reading_order.py measures what it then does with that.
import calls { Edit }
import test_tabs { BrowserTab, css }
import server/scenarios
import ./account_steps { id_of, joined, joined_as, lead }
import ./covering
import ./main { play }
import ./page_steps { browse, desk_tabs }
import ./people
import ./plan_steps { add_response, open_plan, publishing_call, tower, write }
import ./records { Response }
import ./responses

with scenarios

// Unicode's Bidi_Control characters
const controls =
  "\u{61c}\u{200e}\u{200f}\u{202a}\u{202b}\u{202c}\u{202d}\u{202e}\u{2066}\u{2067}\u{2068}\u{2069}"

// All that's on each screen that Lotte or Eve can reach, both before and after publishing. Eve
// types `words` wherever she can, and is then made a planner, whose name is on what she edits.
fn every_screen(words: Str, response: Response, look_at: fn(BrowserTab) -> Text) -> List<Text> {
  (lotte, eve) = (lead(), joined_as("eve", words))
  plan = open_plan(lotte)
  response_id = add_response(lotte, plan, response)
  at = write(eve, plan, [words], words)[0]
  again = write(joined("ann"), plan, [words], "Me too")[0]
  var seen = List<Text>()
  for path in ["letters/{at.letter_id}", "copies/{at.letter_id}/1"] {
    for button in ["New response", "Reuse a response"] {
      tab = lotte.open_tab("/desk/{plan}/{path}")
      tab.click(button)
      seen.push(look_at(tab))
      tab.close()
    }
  }

  for is_published in [false, true] {
    if is_published {
      lotte.send(Server.people.set_role(id_of(lotte, "eve"), :planner))
      _ = eve.send(Server.responses.update(plan, response_id, Edit.of(response, response)))
      eve.send(Server.covering.link(at, response_id))
      lotte.send(Server.covering.set_needs_none(again, true))
      lotte.send(publishing_call(lotte, plan))
    }

    for reader in [eve, lotte] {
      seen.append(browse(reader.open_tab("/"), desk_tabs(plan), look_at))
    }
  }

  seen
}

test "no screen passes on a direction mark that a resident typed" with test_tabs {
  set_time_limit(2m)
  play(() => {
    seen = every_screen("Too {controls}tall.", tower, tab => tab.screen()).join("\n")
    expect seen.lines().filter(line => controls.chars.any(mark => line.contains("{mark}"))) == []
    expect seen.contains("Too tall.")
  })
}

// Ann's and Eve's words, Eve's name and subject, and the response are all the same text here.
test "on every screen, what people wrote reads from the side of its first visible letter"
    with test_tabs {
  set_time_limit(5m)
  (start, is_from_right) = each(("1. من", true), ("Ⅳ\u{200e} מן", true), ("؟\u{200f} Te", false))
  play(() => {
    from_right = css("[dir=rtl]:not(input, textarea)", showing: "Molenstraat")
    text: Text = "{start} Molenstraat في"
    response = Response { title: text, text, outcome: :plan_changes(text) }
    seen = every_screen(text, response, tab => {
      all = tab.texts(css("body")).join("")
      (drawn, in_plain_text) = (times("Molenstraat", all), times("\u{2067}{text}\u{2069}", all))
      expect tab.count(from_right) + in_plain_text == if is_from_right { drawn } else { 0 }
      "{drawn}"
    })

    expect seen.any(it => it != "0")
  })
}

fn times(part: Str, text: Str) -> Int { text.split_text(part).list().size - 1 }
