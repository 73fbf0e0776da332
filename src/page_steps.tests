// The steps by which a scene opens screens, and looks at what a browser has.
import test_tabs { BrowserTab, TabStorageArea, css }
import server/scenarios { TestClient }
import ./places { ParagraphId }

pub fn open_letter(by: TestClient, at: ParagraphId) -> BrowserTab {
  by.open_tab("/desk/{at.plan_id}/letters/{at.letter_id}")
}

pub fn open_copies(by: TestClient, at: ParagraphId) -> BrowserTab {
  by.open_tab("/desk/{at.plan_id}/copies/{at.letter_id}/{at.position + 1}")
}

// Follows every link from the first screen and from `others`, and gives what it saw on each screen.
pub fn browse(tab: BrowserTab, others: [Text], look_at: fn(BrowserTab) -> Text) -> List<Text> {
  var opened = Set<Text>(), to_open = others + ["/"], seen = List<Text>()
  while to_open.pop() is some(path) {
    if not opened.add(path) { continue }
    tab.visit(path)
    for label in tab.texts(css("a[href^='/']")) {
      to_open.push(tab.attribute(css("a[href^='/']", text: label), "href") else never)
    }

    seen.push(look_at(tab))
  }

  seen
}

// These aren't links, so `browse` has to be given them.
pub fn desk_tabs(plan: Str) -> List<Text> {
  ["uncovered", "responses", "publish"].map(name => Text("/desk/{plan}/{name}"))
}

pub fn is_on_device(tab: BrowserTab, text: Str) -> Bool {
  TabStorageArea.all.any(
    area => tab.stored_keys(area).any(key => (tab.stored(area, key) else "").contains(text))
  )
}
