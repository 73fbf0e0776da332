// A text's copies in one plan, in a row for each way that they're covered. Planners can cover a
// whole row in one change.
import calls
import server/backend { Staff, Tx }
import ../share/coverage { Coverage }
import ./access
import ./covering { ParagraphId }
import ./desk { Excerpt, Heading }
import ./records { Response }
import ./responses
import ./state { State }
import ./wording

// A text in the words of its oldest copy, with a row for each way that its copies are covered.
pub data CopiedText { text: Text, rows: List<CopyRow> }
pub data CopyRow { coverage: Coverage, copies: List<ListedCopy> }
pub data ListedCopy { at: ParagraphId, heading: Heading }

// Gives none if there's no such paragraph, as when its letter has been withdrawn.
export query words_at(staff: Staff, db: State, at: ParagraphId) -> Text? {
  paragraph = try db.paragraphs.get((at.plan_id, at.letter_id, at.position))
  desk.words_of(staff, paragraph)
}

// There are no rows if the plan has no copy of `text`. Each row has its oldest copy first.
export query list(staff: Staff, plan_id: Text, text: Text) -> CopiedText {
  desk.read_with_accounts(staff, (db, accounts) => {
    finder = wording.Finder([text])
    var oldest: Text? = none, rows = Map<(Bool, List<Text>), CopyRow>()
    for saved in db.paragraphs.all().under(plan_id) {
      if finder.find(desk.words_of(staff, saved.value())) is none { continue }
      Excerpt { heading, paragraph } = desk.excerpt(db, accounts, staff, saved.key())
      if oldest is none { oldest = paragraph.text }
      coverage = paragraph.coverage
      edit row = rows.get_or_insert(coverage.row_key(), CopyRow { coverage, copies: [] })
      row.copies.push(ListedCopy { at: paragraph.at, heading })
    }

    CopiedText {
      text: oldest else text,
      rows: rows.values().sorted_by(row => row.coverage.row_key()),
    }
  })
}

// ## Working on a row

// A row as a planner's screen had it. `text` is any of its copies' words.
pub data ShownRow { plan_id: Text, text: Text, coverage: Coverage, copies: List<ParagraphId> }

// `cover_like` has what the planner saw in the other row, which may have changed since.
pub type Step =
  | link(response_id: Text)
  | unlink(response_id: Text)
  | set_needs_none(Bool)
  | cover_like(Coverage)

pub data Counts { changed: Size, left_out: Size }

export mutation cover(staff: Staff, edit db: State, row: ShownRow, step: Step) -> Counts {
  access.unpublished_plan(db, row.plan_id)
  match step {
    :link(id) => access.draft_response(db, staff, row.plan_id, id)
    :set_needs_none(true) if row.coverage is :linked(_) =>
      fail calls.invalid("Those copies are linked to a response.")
    :cover_like(other) if row.coverage is not :uncovered or other is :uncovered =>
      fail calls.invalid("Only uncovered copies can be covered like others.")
    :cover_like(other) => for id in other.links() {
      access.draft_response(db, staff, row.plan_id, id)
    }
    else => {}
  }

  change_row(edit db, staff, row, step)
}

export mutation link_to_new(
  staff: Staff,
  edit db: State,
  edit tx: Tx,
  row: ShownRow,
  response: Response,
) -> Counts {
  response_id = responses.create(staff, edit db, edit tx, row.plan_id, response)
  change_row(edit db, staff, row, :link(response_id))
}

fn change_row(edit db: State, staff: Staff, row: ShownRow, step: Step) -> Counts {
  (wanted, row_key) = (wording.of(row.text), row.coverage.row_key())
  var changed = Set<ParagraphId>()
  for at in row.copies {
    if at.plan_id != row.plan_id or changed.has(at) { continue }
    paragraph = db.paragraphs.get((at.plan_id, at.letter_id, at.position)) else continue
    if paragraph.coverage.row_key() == row_key
        and wording.of(desk.words_of(staff, paragraph)) == wanted {
      covering.cover(edit db, staff, at, current => after(step, current))
      _ = changed.add(at)
    }
  }

  if changed.is_empty() {
    fail calls.invalid(
      "Nothing was changed, because those copies have all been withdrawn or are now covered otherwise."
    )
  }

  Counts { changed: changed.size, left_out: Set.of(row.copies).size - changed.size }
}

fn after(step: Step, current: Coverage) -> Coverage {
  match step {
    :link(id) => current.with_link(id)
    :unlink(id) => current.without_link(id)
    :set_needs_none(_) if current is :linked(_) => current
    :set_needs_none(needs_none) => if needs_none { :needs_none } else { :uncovered }
    :cover_like(:linked(ids)) => {
      var linked = Coverage.uncovered
      for id in ids { linked = linked.with_link(id) }
      linked
    }
    :cover_like(other) => other
  }
}
