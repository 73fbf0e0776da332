// The letters as planners see them, with what's still uncovered.
import calls
import text_search
import extra/data_table { Query, ServerPage }
import server/backend { Staff, User }
import server/members { Members }
import server/store
import ../share/coverage { Coverage }
import ./access
import ./account
import ./covering { ParagraphId }
import ./records { Letter, Paragraph }
import ./state { database, ParagraphKey, State }
import ./tally { Totals }
import ./wording

// Two accounts may have the same name, so it's the address that says whose a letter is.
pub data Author { name: Text, email: Text, is_disabled: Bool }

pub data Heading { id: Text, author: Author, subject: Text, sent_at: Moment }
pub data DeskParagraph { at: ParagraphId, text: Text, coverage: Coverage, times_uncovered: Int }

// `copies` says how many each of the paragraphs has in its plan, counting itself.
pub data DeskLetter {
  heading: Heading,
  paragraphs: List<DeskParagraph>,
  copies: List<Size>,
  next_to_cover: Text?,
}

pub data ListedLetter { heading: Heading, paragraphs: Size, uncovered: Size }

// Paragraphs from several letters. `total` counts those that were left out too.
pub data Excerpts { oldest: List<Excerpt>, total: Size }
pub data Excerpt { heading: Heading, paragraph: DeskParagraph }

// A text that still has to be covered. `oldest` and `residents` go by its uncovered copies, and
// `copies` counts the covered ones too.
pub data UncoveredText { oldest: Excerpt, uncovered: Size, residents: Size, copies: Size }

const max_excerpts = 50

export query totals(_: Staff, db: State, plan_id: Text) -> Totals { tally.totals(db, plan_id) }

// Gives the oldest first.
export query letters(staff: Staff, plan_id: Text) -> List<ListedLetter> {
  read_with_accounts(staff, (db, accounts) => {
    var uncovered_by_letter = Map<Text, Size>()
    for key in uncovered_keys(db, plan_id) { uncovered_by_letter.get_or_insert(key.1, 0) += 1 }

    db.letters.all().under(plan_id).keys().map(key => ListedLetter {
      heading: heading_of(db, accounts, staff, plan_id, key.1),
      paragraphs: db.paragraphs.count_under(key),
      uncovered: uncovered_by_letter.get(key.1) else 0,
    })
  })
}

// The most uncovered copies come first, and the oldest in a tie.
export query uncovered(staff: Staff, plan_id: Text, query: Query) -> ServerPage<UncoveredText> {
  read_with_accounts(staff, (db, accounts) => {
    wanted = query.with_search(wording.of(query.search)).search_words()
    var found = List<Group>()
    for text, group in copies_by_wording(db, staff, plan_id) {
      if not group.uncovered.is_empty() and has_words(text, wanted) { found.push(group) }
    }

    found.sort_by(it => (-it.uncovered.size, it.uncovered[0].1[..], it.uncovered[0].2))
    ServerPage { rows, total, query: answered } = query.page_of(found)
    texts = rows.map(group => UncoveredText {
      oldest: excerpt(db, accounts, staff, group.uncovered[0]),
      uncovered: group.uncovered.size,
      residents: Set.of(
        group.uncovered.map(key => access.any_paragraph(db, staff, key).words.owner)
      ).size,
      copies: group.count,
    })

    ServerPage { rows: texts, total, query: answered }
  })
}

export query linked_to(staff: Staff, plan_id: Text, response_id: Text) -> Excerpts {
  read_with_accounts(staff, (db, accounts) => {
    access.draft_response(db, staff, plan_id, response_id)
    keys = db.paragraphs.all_with_key(it => it.linked_to, response_id).keys()
    excerpts(db, accounts, staff, keys)
  })
}

export query letter(staff: Staff, plan_id: Text, letter_id: Text) -> DeskLetter {
  read_with_accounts(staff, (db, accounts) => {
    rows = db.paragraphs.all().under((plan_id, letter_id)).to_list()
    paragraphs = rows.map(((key, paragraph)) => open_paragraph(staff, key, paragraph))
    DeskLetter {
      heading: heading_of(db, accounts, staff, plan_id, letter_id),
      copies: count_copies(db, staff, plan_id, paragraphs.map(it => it.text)),
      paragraphs,
      next_to_cover: next_to_cover(db, plan_id, letter_id),
    }
  })
}

// Addresses aren't in the State, and a query that takes that can't ask for them.
pub fn read_with_accounts<T: Copy + Owned>(
  _: Staff,
  read_from: pure fn(State, Members) -> T fails calls.CallError,
) -> T {
  // The accounts come second, so that they have the author of every letter.
  saved = database.state()
  accounts = database.members()
  store.read_state(saved, db => read_from(db, accounts))
}

// The next letter that has an uncovered paragraph, going round to the oldest after the newest.
fn next_to_cover(db: State, plan_id: Str, letter_id: Str) -> Text? {
  others = uncovered_keys(db, plan_id).map(key => key.1).filter(id => id != letter_id)
  others.first_where(id => id > letter_id) else others.first()
}

fn uncovered_keys(db: State, plan_id: Str) -> List<ParagraphKey> {
  db.paragraphs.all_with_key(it => it.uncovered_in, plan_id).keys()
}

// How many copies a text has, and its uncovered ones, oldest first.
data Group { count: Size = 0, uncovered: List<ParagraphKey> = [] }

// An index would save reading the whole plan, but any query could then look up a sealed text in it.
fn copies_by_wording(db: State, staff: Staff, plan_id: Str) -> Map<Text, Group> {
  var found = Map<Text, Group>()
  for row in db.paragraphs.all().under(plan_id) {
    paragraph = row.value()
    edit group = found.get_or_insert(wording.of(words_of(staff, paragraph)), Group {})
    group.count += 1
    if paragraph.coverage is :uncovered { group.uncovered.push(row.key()) }
  }

  found
}

fn count_copies(db: State, staff: Staff, plan_id: Str, texts: [Text]) -> List<Size> {
  finder = wording.Finder(texts)
  var counts = Map<Text, Size>()
  for row in db.paragraphs.all().under(plan_id) {
    if finder.find(words_of(staff, row.value())) is some(found) {
      counts.get_or_insert(found, 0) += 1
    }
  }

  texts.map(text => counts.get(wording.of(text)) else panic("a paragraph is a copy of itself"))
}

pub fn words_of(staff: Staff, paragraph: Paragraph) -> Text {
  access.unseal(User.of_staff(staff), paragraph.words)
}

fn has_words(text: Str, wanted: [Text]) -> Bool {
  if wanted.is_empty() { return true }
  folded = text_search.fold(text)
  wanted.all(word => folded.contains(word))
}

fn excerpts(db: State, accounts: Members, staff: Staff, keys: [ParagraphKey]) -> Excerpts {
  oldest = keys[..min(keys.size, max_excerpts)].map(key => excerpt(db, accounts, staff, key))
  Excerpts { oldest, total: keys.size }
}

pub fn excerpt(db: State, accounts: Members, staff: Staff, key: ParagraphKey) -> Excerpt {
  Excerpt {
    heading: heading_of(db, accounts, staff, key.0, key.1),
    paragraph: open_paragraph(staff, key, access.any_paragraph(db, staff, key)),
  }
}

fn heading_of(db: State, accounts: Members, staff: Staff, plan_id: Str, id: Str) -> Heading {
  sealed = access.any_letter(db, staff, plan_id, id)
  Letter { subject, sent_at } = access.unseal(User.of_staff(staff), sealed)
  Heading { id, author: author_of(db, accounts, sealed.owner), subject, sent_at }
}

fn author_of(db: State, accounts: Members, id: Str) -> Author {
  member = accounts.get(id) else panic("only an unaccepted account is ever removed")
  Author { name: account.name_of(db, id), email: member.name, is_disabled: member.disabled }
}

fn open_paragraph(staff: Staff, key: ParagraphKey, paragraph: Paragraph) -> DeskParagraph {
  (plan_id, letter_id, position) = key
  DeskParagraph {
    at: ParagraphId { plan_id, letter_id, position },
    text: words_of(staff, paragraph),
    coverage: paragraph.coverage,
    times_uncovered: paragraph.times_uncovered,
  }
}
