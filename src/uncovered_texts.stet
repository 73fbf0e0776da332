// The Uncovered tab's list, which has each text once, however many of its copies are uncovered.
import extra/data_table { Query, ServerPage }
import server/backend { Staff }
import server/members { Members }
import ./access
import ./copies { Group }
import ./excerpts { Excerpt }
import ./state { ParagraphKey, State }
import ./word_search { Search }
import ./wording

// `oldest` and `residents` go by a text's uncovered copies, and `copies` counts the covered ones
// too.
pub data UncoveredText { oldest: Excerpt, uncovered: Size, residents: Size, copies: Size }

pub fn page(
  db: State,
  accounts: Members,
  staff: Staff,
  plan_id: Str,
  query: Query,
) -> ServerPage<UncoveredText> {
  var found = matching(db, staff, plan_id, query)
  found.sort_by(rank)
  ServerPage { rows, total, query: answered } = query.page_of(found)
  ServerPage { rows: rows.map(it => describe(db, accounts, staff, it)), total, query: answered }
}

// The texts that have an uncovered copy, and that the search finds.
fn matching(db: State, staff: Staff, plan_id: Str, query: Query) -> List<Group> {
  var search = Search(query.with_search(wording.of(query.search)).search_words())
  var found = List<Group>()
  for _, group in copies.group_all(db, staff, plan_id) {
    if group.uncovered.is_empty() { continue }
    if search.is_empty() or search.finds(words_at(db, staff, oldest(group))) { found.push(group) }
  }

  found
}

// The most uncovered copies come first, and the oldest in a tie. An older letter has a lower id.
fn rank(group: Group) -> (Int, Str, Int) {
  (_, letter_id, position) = oldest(group)
  (-group.uncovered.size, letter_id[..], position)
}

fn describe(db: State, accounts: Members, staff: Staff, group: Group) -> UncoveredText {
  authors = group.uncovered.map(key => access.any_paragraph(db, staff, key).words.owner)
  UncoveredText {
    oldest: excerpts.at(db, accounts, staff, oldest(group)),
    uncovered: group.uncovered.size,
    residents: Set.of(authors).size,
    copies: group.count,
  }
}

fn oldest(group: Group) -> read ParagraphKey { group.uncovered[0] }

fn words_at(db: State, staff: Staff, key: ParagraphKey) -> Text {
  access.words_of(staff, access.any_paragraph(db, staff, key))
}
