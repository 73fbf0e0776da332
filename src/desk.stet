// The letters as planners see them, with what's still uncovered.
import calls
import extra/data_table { Query, ServerPage }
import server/backend { Staff, User }
import server/members { Members }
import server/store
import ../share/coverage { Coverage }
import ./access
import ./account
import ./covering { ParagraphId }
import ./records { Letter, Paragraph }
import ./state { database, ParagraphKey, State }
import ./tally { Totals }
import ./word_search { Search }
import ./wording { Fingerprint }

// Two accounts may have the same name, so it's the address that says whose a letter is.
pub data Author { name: Text, email: Text, is_disabled: Bool }

pub data Heading { id: Text, author: Author, subject: Text, sent_at: Moment }
pub data DeskParagraph { at: ParagraphId, text: Text, coverage: Coverage, times_uncovered: Int }

// `copies` says how many each of the paragraphs has in its plan, counting itself. It's none in a
// plan that's too large to count them.
pub data DeskLetter {
  heading: Heading,
  paragraphs: List<DeskParagraph>,
  copies: List<Size>?,
  next_to_cover: Text?,
}

pub data ListedLetter { heading: Heading, paragraphs: Size, uncovered: Size }

// Paragraphs from several letters. `total` counts those that were left out too.
pub data Excerpts { oldest: List<Excerpt>, total: Size }
pub data Excerpt { heading: Heading, paragraph: DeskParagraph }

// A text that still has to be covered. `oldest` and `residents` go by its uncovered copies, and
// `copies` counts the covered ones too.
pub data UncoveredText { oldest: Excerpt, uncovered: Size, residents: Size, copies: Size }

const max_excerpts = 50

// Opening a letter goes through at most this many paragraphs, however many other people send.
const max_compared = 1_000_000

export query totals(_: Staff, db: State, plan_id: Text) -> Totals { tally.totals(db, plan_id) }

// Gives the oldest first.
export query letters(staff: Staff, plan_id: Text) -> List<ListedLetter> {
  read_with_accounts(staff, (db, accounts) => {
    db.letters.all().under(plan_id).keys().map(key => ListedLetter {
      heading: heading_of(db, accounts, staff, plan_id, key.1),
      paragraphs: db.paragraphs.count_under(key),
      uncovered: db.paragraphs.all_with_key(it => it.uncovered_in, plan_id).under(key).count(),
    })
  })
}

// The most uncovered copies come first, and the oldest in a tie.
export query uncovered(staff: Staff, plan_id: Text, query: Query) -> ServerPage<UncoveredText> {
  read_with_accounts(staff, (db, accounts) => {
    var search = Search(query.with_search(wording.of(query.search)).search_words())
    var found = List<Group>()
    for _, group in group_copies(db, staff, plan_id) {
      oldest = group.uncovered.first() else continue
      if search.is_empty()
          or search.finds(words_of(staff, access.any_paragraph(db, staff, oldest))) {
        found.push(group)
      }
    }

    found.sort_by(it => (-it.uncovered.size, it.uncovered[0].1[..], it.uncovered[0].2))
    ServerPage { rows, total, query: answered } = query.page_of(found)
    texts = rows.map(group => UncoveredText {
      oldest: excerpt(db, accounts, staff, group.uncovered[0]),
      uncovered: group.uncovered.size,
      residents: Set.of(
        group.uncovered.map(key => access.any_paragraph(db, staff, key).words.owner)
      ).size,
      copies: group.count,
    })

    ServerPage { rows: texts, total, query: answered }
  })
}

export query linked_to(staff: Staff, plan_id: Text, response_id: Text) -> Excerpts {
  read_with_accounts(staff, (db, accounts) => {
    access.draft_response(db, staff, plan_id, response_id)
    keys = db.paragraphs.all_with_key(it => it.linked_to, response_id).keys()
    excerpts(db, accounts, staff, keys)
  })
}

export query letter(staff: Staff, plan_id: Text, letter_id: Text) -> DeskLetter {
  read_with_accounts(staff, (db, accounts) => {
    rows = db.paragraphs.all().under((plan_id, letter_id)).to_list()
    paragraphs = rows.map(((key, paragraph)) => open_paragraph(staff, key, paragraph))
    DeskLetter {
      heading: heading_of(db, accounts, staff, plan_id, letter_id),
      copies: count_copies(db, staff, plan_id, rows.map(row => fingerprint_of(staff, row.1))),
      paragraphs,
      next_to_cover: next_to_cover(db, plan_id, letter_id),
    }
  })
}

// Addresses aren't in the State, and a query that takes that can't ask for them.
pub fn read_with_accounts<T: Copy + Owned>(
  _: Staff,
  read_from: pure fn(State, Members) -> T fails calls.CallError,
) -> T {
  // The accounts come second, so that they have the author of every letter.
  saved = database.state()
  accounts = database.members()
  store.read_state(saved, db => read_from(db, accounts))
}

// The next letter that has an uncovered paragraph, going round to the oldest after the newest.
fn next_to_cover(db: State, plan_id: Str, letter_id: Str) -> Text? {
  last: ParagraphKey = (plan_id, letter_id, Int.max_value())
  later = db.paragraphs.all_with_key(it => it.uncovered_in, plan_id).after(last).limit(1).keys()
  oldest = db.paragraphs.all_with_key(it => it.uncovered_in, plan_id).limit(1).keys()
  (later + oldest).map(key => key.1).first_where(id => id != letter_id)
}

// How many copies a text has, and its uncovered ones, oldest first.
data Group { count: Size = 0, uncovered: List<ParagraphKey> = [] }

// An index would save going through the plan, but any query could then look up a sealed text in it.
fn group_copies(db: State, staff: Staff, plan_id: Str) -> Map<Fingerprint, Group> {
  var found = Map<Fingerprint, Group>()
  for row in db.paragraphs.all().under(plan_id) {
    (fingerprint, is_uncovered) =
      row.read(it => (fingerprint_of(staff, it), it.coverage is :uncovered))
    edit group = found.get_or_insert(fingerprint, Group {})
    group.count += 1
    if is_uncovered { group.uncovered.push(row.key()) }
  }

  found
}

fn count_copies(db: State, staff: Staff, plan_id: Str, wanted: [Fingerprint]) -> List<Size>? {
  if db.paragraphs.count_under(plan_id) > max_compared { return none }
  var counts = Map.of(wanted, it => (it, Size(0)))
  for row in db.paragraphs.all().under(plan_id) {
    if edit counts.get(row.read(it => fingerprint_of(staff, it))) is some(count) { count += 1 }
  }

  wanted.map(it => counts.get(it) else panic("each has a count"))
}

pub fn words_of(staff: Staff, paragraph: Paragraph) -> Text {
  access.unseal(User.of_staff(staff), paragraph.words).text
}

pub fn fingerprint_of(staff: Staff, paragraph: Paragraph) -> Fingerprint {
  access.unseal(User.of_staff(staff), paragraph.words).fingerprint catch _ {
    panic("a planner can read every letter")
  }
}

fn excerpts(db: State, accounts: Members, staff: Staff, keys: [ParagraphKey]) -> Excerpts {
  oldest = keys[..min(keys.size, max_excerpts)].map(key => excerpt(db, accounts, staff, key))
  Excerpts { oldest, total: keys.size }
}

pub fn excerpt(db: State, accounts: Members, staff: Staff, key: ParagraphKey) -> Excerpt {
  Excerpt {
    heading: heading_of(db, accounts, staff, key.0, key.1),
    paragraph: open_paragraph(staff, key, access.any_paragraph(db, staff, key)),
  }
}

fn heading_of(db: State, accounts: Members, staff: Staff, plan_id: Str, id: Str) -> Heading {
  sealed = access.any_letter(db, staff, plan_id, id)
  Letter { subject, sent_at } = access.unseal(User.of_staff(staff), sealed)
  Heading { id, author: author_of(db, accounts, sealed.owner), subject, sent_at }
}

fn author_of(db: State, accounts: Members, id: Str) -> Author {
  member = accounts.get(id) else panic("only an unaccepted account is ever removed")
  Author { name: account.name_of(db, id), email: member.name, is_disabled: member.disabled }
}

fn open_paragraph(staff: Staff, key: ParagraphKey, paragraph: Paragraph) -> DeskParagraph {
  (plan_id, letter_id, position) = key
  DeskParagraph {
    at: ParagraphId { plan_id, letter_id, position },
    text: words_of(staff, paragraph),
    coverage: paragraph.coverage,
    times_uncovered: paragraph.times_uncovered,
  }
}
