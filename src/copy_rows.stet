// A text's copies in one plan, in a row for each way that they're covered. Planners can cover a
// whole row in one change.
import calls
import server/backend { Staff, Tx }
import server/private_rows { Private }
import ../share/coverage { Coverage, RowKey }
import ./access
import ./copies
import ./covering
import ./excerpts { Excerpt, Heading }
import ./places { ParagraphId, id_of }
import ./records { Paragraph, Response, Words }
import ./responses
import ./reuse { Source }
import ./roles { Role }
import ./state { ParagraphKey, State }
import ./wording

// A text in the words of its oldest copy, with a row for each way that its copies are covered.
pub data CopiedText { text: Text, rows: List<CopyRow> }
pub data CopyRow { coverage: Coverage, copies: List<ListedCopy> }
pub data ListedCopy { at: ParagraphId, heading: Heading }

// Gives none if there's no such paragraph, as when its letter has been withdrawn.
export query words_at(staff: Staff, db: State, at: ParagraphId) -> Text? {
  paragraph = try db.paragraphs.get(at.key())
  access.words_of(staff, paragraph)
}

// There are no rows if the plan has no copy of `text`. Each row has its oldest copy first.
export query list(staff: Staff, plan_id: Text, text: Text) -> CopiedText {
  excerpts.read_with_accounts(staff, (db, accounts) => {
    var oldest: Text? = none, rows = Map<RowKey, CopyRow>()
    for key in copies.of_text(db, staff, plan_id, text) {
      Excerpt { heading, paragraph } = excerpts.at(db, accounts, staff, key)
      if oldest is none { oldest = paragraph.text }
      coverage = paragraph.coverage
      edit row = rows.get_or_insert(coverage.row_key(), CopyRow { coverage, copies: [] })
      row.copies.push(ListedCopy { at: paragraph.at, heading })
    }

    CopiedText {
      text: oldest else text,
      rows: rows.values().sorted_by(row => row.coverage.row_key()),
    }
  })
}

// ## Working on a row

// A row as a planner's screen had it. `text` is any of its copies' words.
pub data ShownRow { plan_id: Text, text: Text, coverage: Coverage, copies: List<ParagraphId> }

// `cover_like` has what the planner saw in the other row, which may have changed since.
pub type Step =
  | link(response_id: Text)
  | unlink(response_id: Text)
  | set_needs_none(Bool)
  | cover_like(Coverage)

pub data Counts { changed: Size, left_out: Size }

export mutation cover(staff: Staff, edit db: State, row: ShownRow, step: Step) -> Counts {
  // The server only gives a planner a `Staff`, but a proof doesn't know that.
  claim if staff.role >= Role.planner.rank() {
    succeeds == (allows(old db, row, step) and any at in row.copies { is_left(old db, row, at) })
  }

  claim if succeeds { changes_listed_copies(old db, db, row, step) }
  claim keeps_to_the_row(old db, db, row) and keeps_to_one_text(old db, db)

  check_step(db, staff, row, step)
  left = copies_left(db, staff, row)
  change_row(edit db, staff, row, left, step)
}

export mutation link_to_new(
  staff: Staff,
  edit db: State,
  edit tx: Tx,
  row: ShownRow,
  response: Response,
) -> Counts {
  claim if succeeds {
    any id: Text {
      (old db).responses.row((row.plan_id, id)) is none
        and db.responses.row((row.plan_id, id))?.response == response
        and changes_listed_copies(old db, db, row, :link(id))
    }
  }

  claim if succeeds {
    any at in row.copies { is_left(old db, row, at) }
  }

  claim keeps_to_the_row(old db, db, row) and keeps_to_one_text(old db, db)

  response_id = responses.create(staff, edit db, edit tx, row.plan_id, response)
  left = copies_left(db, staff, row)
  change_row(edit db, staff, row, left, :link(response_id))
}

export mutation link_to_reused(
  staff: Staff,
  edit db: State,
  edit tx: Tx,
  row: ShownRow,
  source: Source,
) -> Counts {
  claim if staff.role >= Role.planner.rank() {
    succeeds
      == ((old db).has_unpublished_plan(row.plan_id)
        and reuse.can_reuse(old db, row.plan_id, source)
        and any at in row.copies { is_left(old db, row, at) })
  }

  claim if fails { identical(db, old db) }
  claim if succeeds {
    any id: Text {
      reuse.is_reused(old db, db, row.plan_id, source, id)
        and changes_listed_copies(old db, db, row, :link(id))
    }
  }

  claim keeps_to_the_row(old db, db, row) and keeps_to_one_text(old db, db)
  claim reuse.links_only_published_text(old db, db, source)

  // The copies are found first, so that nothing can refuse the call once a response is added.
  access.unpublished_plan(db, row.plan_id)
  left = copies_left(db, staff, row)
  response_id = reuse.adopt(staff, edit db, edit tx, row.plan_id, source)
  change_row(edit db, staff, row, left, :link(response_id))
}

fn check_step(db: State, staff: Staff, row: ShownRow, step: Step) {
  claim succeeds == allows(db, row, step)

  access.unpublished_plan(db, row.plan_id)
  match step {
    :link(id) => access.draft_response(db, staff, row.plan_id, id)
    :set_needs_none(true) if row.coverage is :linked(_) =>
      fail calls.invalid("Those copies are linked to a response.")
    :cover_like(other) if row.coverage is not :uncovered or other is :uncovered =>
      fail calls.invalid("Only uncovered copies can be covered like others.")
    :cover_like(other) => for done, id in other.links() {
      invariant every earlier in other.links()[..done] {
        db.responses.row((row.plan_id, earlier)) is not none
      }

      access.draft_response(db, staff, row.plan_id, id)
    }
    else => {}
  }
}

fn change_row(
  edit db: State,
  staff: Staff,
  row: ShownRow,
  left: Set<ParagraphId>,
  step: Step,
) -> Counts {
  proved require every at: ParagraphId {
    left.has(at) == (row.copies.has(at) and is_left(db, row, at))
  }

  claim if (old db).has_unpublished_plan(row.plan_id) { succeeds }
  claim if succeeds { changes_listed_copies(old db, db, row, step) }

  for at in left {
    invariant every key: ParagraphKey {
      if left.has(id_of(key)) and not _rest.has(id_of(key)) {
        has_had(step, (old db).paragraphs.row(key), db.paragraphs.row(key))
      } else {
        db.paragraphs.row(key) == (old db).paragraphs.row(key)
      }
    }

    covering.cover(edit db, staff, at, current => coverage_after(step, current))
  }

  Counts { changed: left.size, left_out: Set.of(row.copies).size - left.size }
}

// Fails if there are none. The request could name any paragraph, so each one's plan and words are
// checked too.
fn copies_left(db: State, staff: Staff, row: ShownRow) -> Set<ParagraphId> {
  spec is_any_left = any at in row.copies { is_left(db, row, at) }
  claim if succeeds { is_any_left } else { not is_any_left or staff.role < Role.planner.rank() }

  claim if succeeds {
    every at: ParagraphId {
      result.has(at) == (row.copies.has(at) and is_left(db, row, at))
    }
  }

  (wanted, row_key) = (wording.of(row.text), row.coverage.row_key())
  var left = Set<ParagraphId>()
  for done, at in row.copies {
    invariant every other: ParagraphId {
      left.has(other) == (row.copies[..done].has(other) and is_left(db, row, other))
    }

    if at.plan_id == row.plan_id
        and db.paragraphs.get(at.key()) is some(paragraph)
        and paragraph.coverage.row_key() == row_key
        and copies.is_worded_as(staff, paragraph, wanted) {
      _ = left.add(at)
    }
  }

  if left.is_empty() {
    fail calls.invalid(
      "Nothing was changed, because those copies have all been withdrawn or are now covered otherwise."
    )
  }

  left
}

fn coverage_after(step: Step, current: Coverage) -> Coverage {
  claim does(step, current, result)

  match step {
    :link(id) => current.with_link(id)
    :unlink(id) => current.without_link(id)
    :set_needs_none(_) if current is :linked(_) => current
    :set_needs_none(needs_none) => if needs_none { :needs_none } else { :uncovered }
    :cover_like(:linked(ids)) => {
      var linked = Coverage.uncovered
      for done, id in ids {
        invariant every other: Text { linked.links().has(other) == ids[..done].has(other) }
        invariant linked is not :needs_none

        linked = linked.with_link(id)
      }

      linked
    }
    :cover_like(other) => other
  }
}

// ## What the claims mean

// Whether the step can be taken, if any copy is left.
spec fn allows(db: State, row: ShownRow, step: Step) -> Bool {
  db.has_unpublished_plan(row.plan_id) and match step {
    :link(id) => db.responses.row((row.plan_id, id)) is not none
    :unlink(_) => true
    :set_needs_none(needs_none) => not (needs_none and row.coverage is :linked(_))
    :cover_like(other) => row.coverage is :uncovered
      and other is not :uncovered
      and every id in other.links() { db.responses.row((row.plan_id, id)) is not none }
  }
}

// Whether that paragraph is a copy of the row's text, in its plan, and covered as it said.
spec fn is_left(db: State, row: ShownRow, at: ParagraphId) -> Bool {
  at.plan_id == row.plan_id
    and db.paragraphs.row(at.key()) is some(paragraph)
    and has_wording(paragraph, wording.of(row.text))
    and paragraph.coverage.row_key() == row.coverage.row_key()
}

spec fn does(step: Step, was: Coverage, now: Coverage) -> Bool {
  match step {
    :link(id) => now == was.with_link(id)
    :unlink(id) => now == was.without_link(id)
    :set_needs_none(_) if was is :linked(_) => now == was
    :set_needs_none(needs_none) => now == if needs_none { :needs_none } else { :uncovered }
    :cover_like(other) => are_alike(now, other)
  }
}

spec fn has_had(step: Step, before: Paragraph?, now: Paragraph?) -> Bool {
  (some(was), some(changed)) = (before, now) else return false
  is_uncovered_again = was.coverage is not :uncovered and changed.coverage is :uncovered
  does(step, was.coverage, changed.coverage)
    and changed.words == was.words
    and changed.times_uncovered == was.times_uncovered + if is_uncovered_again { 1 } else { 0 }
}

// Whether each listed copy that's left has had the step, and every other paragraph is as it was.
spec fn changes_listed_copies(before: State, now: State, row: ShownRow, step: Step) -> Bool {
  every key: ParagraphKey {
    if row.copies.has(id_of(key)) and is_left(before, row, id_of(key)) {
      has_had(step, before.paragraphs.row(key), now.paragraphs.row(key))
    } else {
      now.paragraphs.row(key) == before.paragraphs.row(key)
    }
  }
}

// No paragraph changes unless the request lists it, and it was covered as the row said.
spec fn keeps_to_the_row(before: State, now: State, row: ShownRow) -> Bool {
  every key: ParagraphKey {
    if now.paragraphs.row(key) != before.paragraphs.row(key) {
      row.copies.has(id_of(key))
        and before.paragraphs.row(key)?.coverage is some(was)
        and are_alike(was, row.coverage)
    }
  }
}

// Any two paragraphs that change are copies of each other. This doesn't depend on the request.
spec fn keeps_to_one_text(before: State, now: State) -> Bool {
  every a: ParagraphKey {
    every b: ParagraphKey {
      if now.paragraphs.row(a) != before.paragraphs.row(a)
          and now.paragraphs.row(b) != before.paragraphs.row(b) {
        a.0 == b.0
          and before.paragraphs.row(a) is some(first)
          and before.paragraphs.row(b) is some(second)
          and any shared: Text { has_wording(first, shared) and has_wording(second, shared) }
      }
    }
  }
}

spec fn are_alike(a: Coverage, b: Coverage) -> Bool {
  (a is :needs_none) == (b is :needs_none)
    and every id: Text { a.links().has(id) == b.links().has(id) }
}

spec fn has_wording(paragraph: Paragraph, wanted: Text) -> Bool {
  any words: Words {
    Private(paragraph.words.owner, words) == paragraph.words and wording.of(words.text) == wanted
  }
}
