// The letters as planners see them, with what's still uncovered.
import server/backend { Staff, User }
import ../share/coverage { Coverage }
import ./access
import ./account
import ./covering { ParagraphId }
import ./records { Letter, Paragraph }
import ./state { ParagraphKey, State }
import ./tally { Totals }

pub data Heading { id: Text, author: Text, subject: Text, sent_at: Moment }
pub data DeskParagraph { at: ParagraphId, text: Text, coverage: Coverage }
pub data DeskLetter { heading: Heading, paragraphs: List<DeskParagraph>, next_to_cover: Text? }

pub data ListedLetter { heading: Heading, paragraphs: Size, uncovered: Size }

// Paragraphs from several letters. `total` counts those that were left out too.
pub data Excerpts { oldest: List<Excerpt>, total: Size }
pub data Excerpt { heading: Heading, paragraph: DeskParagraph }

const max_excerpts = 50

export query totals(_: Staff, db: State, plan_id: Text) -> Totals { tally.totals(db, plan_id) }

// Gives the oldest first.
export query letters(staff: Staff, db: State, plan_id: Text) -> List<ListedLetter> {
  var uncovered_by_letter = Map<Text, Size>()
  for key in uncovered_keys(db, plan_id) { uncovered_by_letter.get_or_insert(key.1, 0) += 1 }

  db.letters.all().under(plan_id).keys().map(key => ListedLetter {
    heading: heading_of(db, staff, plan_id, key.1),
    paragraphs: db.paragraphs.count_under(key),
    uncovered: uncovered_by_letter.get(key.1) else 0,
  })
}

export query uncovered(staff: Staff, db: State, plan_id: Text) -> Excerpts {
  excerpts(db, staff, uncovered_keys(db, plan_id))
}

export query linked_to(staff: Staff, db: State, plan_id: Text, response_id: Text) -> Excerpts {
  access.draft_response(db, staff, plan_id, response_id)
  excerpts(db, staff, db.paragraphs.all_with_key(it => it.linked_to, response_id).keys())
}

export query letter(staff: Staff, db: State, plan_id: Text, letter_id: Text) -> DeskLetter {
  rows = db.paragraphs.all().under((plan_id, letter_id)).to_list()
  DeskLetter {
    heading: heading_of(db, staff, plan_id, letter_id),
    paragraphs: rows.map(((key, paragraph)) => open_paragraph(staff, key, paragraph)),
    next_to_cover: next_to_cover(db, plan_id, letter_id),
  }
}

// The next letter that has an uncovered paragraph, going round to the oldest after the newest.
fn next_to_cover(db: State, plan_id: Str, letter_id: Str) -> Text? {
  others = uncovered_keys(db, plan_id).map(key => key.1).filter(id => id != letter_id)
  others.first_where(id => id > letter_id) else others.first()
}

fn uncovered_keys(db: State, plan_id: Str) -> List<ParagraphKey> {
  db.paragraphs.all_with_key(it => it.uncovered_in, plan_id).keys()
}

fn excerpts(db: State, staff: Staff, keys: [ParagraphKey]) -> Excerpts {
  oldest = keys[..min(keys.size, max_excerpts)].map(key => Excerpt {
    heading: heading_of(db, staff, key.0, key.1),
    paragraph: open_paragraph(staff, key, access.any_paragraph(db, staff, key)),
  })

  Excerpts { oldest, total: keys.size }
}

fn heading_of(db: State, staff: Staff, plan_id: Str, id: Str) -> Heading {
  sealed = access.any_letter(db, staff, plan_id, id)
  Letter { subject, sent_at } = access.unseal(User.of_staff(staff), sealed)
  Heading { id, author: account.name_of(db, sealed.owner), subject, sent_at }
}

fn open_paragraph(staff: Staff, key: ParagraphKey, paragraph: Paragraph) -> DeskParagraph {
  (plan_id, letter_id, position) = key
  DeskParagraph {
    at: ParagraphId { plan_id, letter_id, position },
    text: access.unseal(User.of_staff(staff), paragraph.words),
    coverage: paragraph.coverage,
  }
}
