// The letters as planners see them, with what's still uncovered.
import extra/data_table { Query, ServerPage }
import server/backend { Staff }
import ./access
import ./copies
import ./excerpts { DeskParagraph, Excerpt, Heading, read_with_accounts }
import ./state { ParagraphKey, State }
import ./tally { Totals }
import ./uncovered_texts { UncoveredText }

// `copies` says how many each of the paragraphs has in its plan, counting itself. It's none in a
// plan that's too large to count them.
pub data DeskLetter {
  heading: Heading,
  paragraphs: List<DeskParagraph>,
  copies: List<Size>?,
  next_to_cover: Text?,
}

pub data ListedLetter { heading: Heading, paragraphs: Size, uncovered: Size }

// Paragraphs from several letters. `total` counts those that were left out too.
pub data Excerpts { oldest: List<Excerpt>, total: Size }

const max_excerpts = 50

export query totals(_: Staff, db: State, plan_id: Text) -> Totals { tally.totals(db, plan_id) }

// Gives the oldest first.
export query letters(staff: Staff, plan_id: Text) -> List<ListedLetter> {
  read_with_accounts(staff, (db, accounts) => {
    db.letters.all().under(plan_id).keys().map(key => ListedLetter {
      heading: excerpts.heading_of(db, accounts, staff, plan_id, key.1),
      paragraphs: db.paragraphs.count_under(key),
      uncovered: db.paragraphs.all_with_key(it => it.uncovered_in, plan_id).under(key).count(),
    })
  })
}

export query uncovered(staff: Staff, plan_id: Text, query: Query) -> ServerPage<UncoveredText> {
  read_with_accounts(staff, (db, accounts) => {
    uncovered_texts.page(db, accounts, staff, plan_id, query)
  })
}

export query linked_to(staff: Staff, plan_id: Text, response_id: Text) -> Excerpts {
  read_with_accounts(staff, (db, accounts) => {
    access.draft_response(db, staff, plan_id, response_id)
    keys = db.paragraphs.all_with_key(it => it.linked_to, response_id).keys()
    oldest = keys[..min(keys.size, max_excerpts)].map(key => excerpts.at(db, accounts, staff, key))
    Excerpts { oldest, total: keys.size }
  })
}

export query letter(staff: Staff, plan_id: Text, letter_id: Text) -> DeskLetter {
  read_with_accounts(staff, (db, accounts) => {
    rows = db.paragraphs.all().under((plan_id, letter_id)).to_list()
    paragraphs = rows.map(((key, paragraph)) => excerpts.open_paragraph(staff, key, paragraph))
    DeskLetter {
      heading: excerpts.heading_of(db, accounts, staff, plan_id, letter_id),
      copies: copies.count_for_letter(db, staff, plan_id, letter_id),
      paragraphs,
      next_to_cover: next_to_cover(db, plan_id, letter_id),
    }
  })
}

// The next letter that has an uncovered paragraph, going round to the oldest after the newest.
fn next_to_cover(db: State, plan_id: Str, letter_id: Str) -> Text? {
  last: ParagraphKey = (plan_id, letter_id, Int.max_value())
  later = db.paragraphs.all_with_key(it => it.uncovered_in, plan_id).after(last).limit(1).keys()
  oldest = db.paragraphs.all_with_key(it => it.uncovered_in, plan_id).limit(1).keys()
  (later + oldest).map(key => key.1).first_where(id => id != letter_id)
}
