// What planners do to a paragraph: link it to responses, or mark it as needing none.
import calls
import server/backend { Staff, Tx }
import ../share/coverage { Coverage }
import ./access
import ./records { Response }
import ./responses
import ./state { State }

pub data ParagraphId { plan_id: Text, letter_id: Text, position: Int }

export mutation link(staff: Staff, edit db: State, at: ParagraphId, response_id: Text) {
  access.draft_response(db, staff, at.plan_id, response_id)
  cover(edit db, staff, at, current => current.with_link(response_id))
}

export mutation link_to_new(
  staff: Staff,
  edit db: State,
  edit tx: Tx,
  at: ParagraphId,
  response: Response,
) {
  response_id = responses.create(staff, edit db, edit tx, at.plan_id, response)
  cover(edit db, staff, at, current => current.with_link(response_id))
}

export mutation unlink(staff: Staff, edit db: State, at: ParagraphId, response_id: Text) {
  cover(edit db, staff, at, current => current.without_link(response_id))
}

// The page only offers this for a paragraph with no links, so any that it has now are a
// colleague's.
export mutation set_needs_none(staff: Staff, edit db: State, at: ParagraphId, needs_none: Bool) {
  cover(edit db, staff, at, current => match current {
    :linked(_) if needs_none =>
      fail calls.invalid("Someone has just linked a response to that paragraph.")
    :linked(_) => current
    else => if needs_none { :needs_none } else { :uncovered }
  })
}

fn cover(
  edit db: State,
  staff: Staff,
  at: ParagraphId,
  change: fn(Coverage) -> Coverage fails calls.CallError,
) {
  access.unpublished_plan(db, at.plan_id)
  key = (at.plan_id, at.letter_id, at.position)
  var paragraph = access.any_paragraph(db, staff, key)
  paragraph.coverage = change(paragraph.coverage)
  db.paragraphs.put(key, paragraph)
}
