// What planners do to a paragraph: link it to responses, or mark it as needing none.
import calls
import server/backend { Staff, Tx }
import ../share/coverage { Coverage }
import ./access
import ./places { ParagraphId }
import ./records { Response }
import ./responses
import ./reuse { Source }
import ./state { ParagraphKey, State }

export mutation link(staff: Staff, edit db: State, at: ParagraphId, response_id: Text) {
  claim succeeds
    == (can_cover(old db, at) and (old db).responses.row((at.plan_id, response_id)) is not none)
  claim if succeeds {
    changes_one_paragraph(old db, db, at, was => was.with_link(response_id))
  }

  access.draft_response(db, staff, at.plan_id, response_id)
  cover(edit db, staff, at, current => current.with_link(response_id))
}

export mutation link_to_new(
  staff: Staff,
  edit db: State,
  edit tx: Tx,
  at: ParagraphId,
  response: Response,
) {
  claim if succeeds {
    any id: Text {
      (old db).responses.row((at.plan_id, id)) is none
        and db.responses.row((at.plan_id, id))?.response == response
        and changes_one_paragraph(old db, db, at, was => was.with_link(id))
    }
  }

  response_id = responses.create(staff, edit db, edit tx, at.plan_id, response)
  cover(edit db, staff, at, current => current.with_link(response_id))
}

export mutation link_to_reused(
  staff: Staff,
  edit db: State,
  edit tx: Tx,
  at: ParagraphId,
  source: Source,
) {
  claim succeeds == (can_cover(old db, at) and reuse.can_reuse(old db, at.plan_id, source))
  claim if fails { identical(db, old db) }
  claim if succeeds {
    any id: Text {
      reuse.is_reused(old db, db, at.plan_id, source, id)
        and changes_one_paragraph(old db, db, at, was => was.with_link(id))
    }
  }

  claim reuse.links_only_published_text(old db, db, source)

  // The paragraph is looked up first, so that nothing can refuse the call once a response is added.
  _ = access.any_paragraph(db, staff, at.key())
  response_id = reuse.adopt(staff, edit db, edit tx, at.plan_id, source)
  cover(edit db, staff, at, current => current.with_link(response_id))
}

export mutation unlink(staff: Staff, edit db: State, at: ParagraphId, response_id: Text) {
  claim succeeds == can_cover(old db, at)
  claim if succeeds {
    changes_one_paragraph(old db, db, at, was => was.without_link(response_id))
  }

  cover(edit db, staff, at, current => current.without_link(response_id))
}

// The page only offers this for a paragraph with no links, so any that it has now are a
// colleague's.
export mutation set_needs_none(staff: Staff, edit db: State, at: ParagraphId, needs_none: Bool) {
  spec is_linked = (old db).paragraphs.row(at.key())?.coverage is some(:linked(_))
  claim succeeds == (can_cover(old db, at) and not (needs_none and is_linked))
  claim if succeeds {
    changes_one_paragraph(old db, db, at, was => if is_linked {
      was
    } else if needs_none {
      :needs_none
    } else {
      :uncovered
    })
  }

  cover(edit db, staff, at, current => match current {
    :linked(_) if needs_none =>
      fail calls.invalid("Someone has just linked a response to that paragraph.")
    :linked(_) => current
    else => if needs_none { :needs_none } else { :uncovered }
  })
}

// A paragraph that was uncovered when a planner was asked about the rest of its letter.
pub data AskedAbout { position: Int, times_uncovered: Int }

// Marks those of `asked` that have stayed uncovered as needing none.
export mutation mark_rest(
  staff: Staff,
  edit db: State,
  plan_id: Text,
  letter_id: Text,
  asked: List<AskedAbout>,
) {
  claim succeeds
    == ((old db).has_unpublished_plan(plan_id)
      and (old db).letters.row((plan_id, letter_id)) is not none
      and every it in asked {
        (old db).paragraphs.row((plan_id, letter_id, it.position)) is not none
      })

  claim if succeeds { marks_only(old db, db, plan_id, letter_id, asked) }

  // Whatever it's sent, no link is lost, and no paragraph that wasn't asked about changes.
  claim every key: ParagraphKey {
    if (old db).paragraphs.row(key)?.coverage is some(:linked(_))
        or not asked.any(it => key == (plan_id, letter_id, it.position)) {
      db.paragraphs.row(key) == (old db).paragraphs.row(key)
    }
  }

  access.unpublished_plan(db, plan_id)
  _ = access.any_letter(db, staff, plan_id, letter_id)
  for done, AskedAbout { position, times_uncovered } in asked {
    invariant marks_only(old db, db, plan_id, letter_id, asked[..done])
    invariant every other: ParagraphKey {
      db.paragraphs.row(other)?.times_uncovered == (old db).paragraphs.row(other)?.times_uncovered
    }

    key = (plan_id, letter_id, position)
    var paragraph = access.any_paragraph(db, staff, key)
    if paragraph.coverage is :uncovered and paragraph.times_uncovered == times_uncovered {
      paragraph.coverage = :needs_none
      db.paragraphs.put(key, paragraph)
    }
  }
}

pub fn cover(
  edit db: State,
  staff: Staff,
  at: ParagraphId,
  change: fn(Coverage) -> Coverage fails calls.CallError,
) {
  access.unpublished_plan(db, at.plan_id)
  key = at.key()
  var paragraph = access.any_paragraph(db, staff, key)
  was_covered = paragraph.coverage is not :uncovered
  paragraph.coverage = change(paragraph.coverage)
  if was_covered and paragraph.coverage is :uncovered { paragraph.times_uncovered += 1 }
  db.paragraphs.put(key, paragraph)
}

spec fn can_cover(db: State, at: ParagraphId) -> Bool {
  db.has_unpublished_plan(at.plan_id) and db.paragraphs.row(at.key()) is not none
}

// Whether that paragraph's coverage has had this change, and every other's is as it was.
spec fn changes_one_paragraph(
  before: State,
  after: State,
  at: ParagraphId,
  change: fn(Coverage) -> Coverage,
) -> Bool {
  every key: ParagraphKey {
    if before.paragraphs.row(key)?.coverage is some(was) {
      after.paragraphs.row(key)?.coverage == if key == at.key() { change(was) } else { was }
    }
  }
}

// Whether each paragraph in `asked` that has stayed uncovered is now marked, and every other's
// coverage is as it was.
spec fn marks_only(
  before: State,
  after: State,
  plan_id: Text,
  letter_id: Text,
  asked: [AskedAbout],
) -> Bool {
  every key: ParagraphKey {
    if before.paragraphs.row(key) is some(was) {
      has_stayed = was.coverage is :uncovered and any it in asked {
        key == (plan_id, letter_id, it.position) and it.times_uncovered == was.times_uncovered
      }

      after.paragraphs.row(key)?.coverage == if has_stayed { :needs_none } else { was.coverage }
    }
  }
}
