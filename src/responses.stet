// The shared responses, as planners work on them.
import calls { Edit, Seen }
import unicode
import server/backend { Staff, Tx }
import ../share/coverage { Coverage }
import ./access
import ./account
import ./records { Response, SavedResponse }
import ./state { ParagraphKey, State }
import ./tally

pub data ListedResponse { key id: Text, response: Response, editor: Text, residents: Size }

// Gives the oldest first.
export query list(staff: Staff, db: State, plan_id: Text) -> List<ListedResponse> {
  access.draft_responses(db, staff, plan_id).map(((id, saved)) => listed(db, plan_id, id, saved))
}

export query one(staff: Staff, db: State, plan_id: Text, response_id: Text) -> ListedResponse {
  listed(db, plan_id, response_id, access.draft_response(db, staff, plan_id, response_id))
}

fn listed(db: State, plan_id: Str, id: Str, saved: SavedResponse) -> ListedResponse {
  ListedResponse {
    id,
    response: saved.response,
    editor: account.name_of(db, saved.editor_id),
    residents: tally.residents_who_raised(db, plan_id, id).size,
  }
}

pub data Choice { key id: Text, response: Response }

// The responses to pick from, oldest first. With counts, this would change at every link, and each
// planner's page would then go through all of their words again for its suggestions.
export query choices(staff: Staff, db: State, plan_id: Text) -> List<Choice> {
  access.draft_responses(db, staff, plan_id)
    .map(((id, saved)) => Choice { id, response: saved.response })
}

export mutation add(
  staff: Staff,
  edit db: State,
  edit tx: Tx,
  plan_id: Text,
  response: Response,
) -> Text {
  create(staff, edit db, edit tx, plan_id, response)
}

pub fn create(staff: Staff, edit db: State, edit tx: Tx, plan_id: Str, response: Response) -> Text {
  access.unpublished_plan(db, plan_id)
  id = tx.new_id()
  check_title_is_free(db, staff, plan_id, id, response.title)
  db.responses.insert((plan_id, id), SavedResponse { response, editor_id: staff.id })
  id
}

export mutation update(
  staff: Staff,
  edit db: State,
  plan_id: Text,
  response_id: Text,
  change: Edit<Response>,
) -> Response {
  access.unpublished_plan(db, plan_id)
  saved = access.draft_response(db, staff, plan_id, response_id)
  response = change.over(saved.response)
  check_title_is_free(db, staff, plan_id, response_id, response.title)
  edited = SavedResponse { response, editor_id: staff.id, revision: saved.revision + 1 }
  db.responses.put((plan_id, response_id), edited)
  response
}

export mutation delete(
  staff: Staff,
  edit db: State,
  plan_id: Text,
  response_id: Text,
  seen: Seen<Response>,
) {
  access.unpublished_plan(db, plan_id)
  seen.check_unchanged(access.draft_response(db, staff, plan_id, response_id).response)
  remove_unlinked(edit db, plan_id, response_id)
}

// Moves all of a response's links to the one that's kept, and then deletes it.
export mutation merge(
  staff: Staff,
  edit db: State,
  plan_id: Text,
  response_id: Text,
  seen: Seen<Response>,
  kept_id: Text,
  kept_seen: Seen<Response>,
) {
  // No paragraph loses its answer, or gets one to a point that it didn't raise.
  claim if succeeds {
    every key: ParagraphKey {
      if (old db).paragraphs.row(key)?.coverage is some(was) {
        db.paragraphs.row(key)?.coverage is some(now) and is_merged(was, now, response_id, kept_id)
      }
    }
  }

  access.unpublished_plan(db, plan_id)
  if response_id == kept_id { fail calls.invalid("Choose a different response to keep.") }
  seen.check_unchanged(access.draft_response(db, staff, plan_id, response_id).response)
  kept_seen.check_unchanged(access.draft_response(db, staff, plan_id, kept_id).response)

  for key in db.paragraphs.all_with_key(it => it.linked_to, response_id).keys() {
    invariant every other: ParagraphKey {
      if (old db).paragraphs.row(other)?.coverage is some(was) {
        db.paragraphs.row(other)?.coverage is some(now)
          and (now == was or is_merged(was, now, response_id, kept_id))
      }
    }

    if key.0 != plan_id { panic("a response is linked from another plan") }
    var paragraph = access.any_paragraph(db, staff, key)
    paragraph.coverage = paragraph.coverage.with_link(kept_id).without_link(response_id)
    db.paragraphs.put(key, paragraph)
  }

  remove_unlinked(edit db, plan_id, response_id)
}

spec fn is_merged(was: Coverage, now: Coverage, gone_id: Text, kept_id: Text) -> Bool {
  if not was.links().has(gone_id) { return now == was }
  every id: Text {
    now.links().has(id) == (id == kept_id or (id != gone_id and was.links().has(id)))
  }
}

fn remove_unlinked(edit db: State, plan_id: Str, id: Str) {
  if db.paragraphs.count_by(it => it.linked_to, id) > 0 {
    fail calls.invalid("That response is still linked to paragraphs, so it can't be deleted.")
  }

  db.responses.remove((plan_id, id))
}

// Planners pick a response by its title, so two in one plan can't share it.
fn check_title_is_free(db: State, staff: Staff, plan_id: Str, own_id: Str, title: Str) {
  if with_title(db, staff, plan_id, title).any(it => it.id != own_id) {
    fail calls.invalid("There's already a response to that point.", field: "title")
  }
}

// There can be several only if they were saved before titles were compared as they read.
pub fn with_title(db: State, staff: Staff, plan_id: Str, title: Str) -> List<Choice> {
  claim succeeds == (db.plans.row(plan_id) is not none)
  claim if succeeds {
    every found in result {
      db.responses.row((plan_id, found.id))?.response == found.response
        and title_key(found.response.title) == title_key(title)
    }
  }

  claim if succeeds {
    every id: Text {
      if db.responses.row((plan_id, id)) is some(saved)
          and title_key(saved.response.title) == title_key(title) {
        result.has(Choice { id, response: saved.response })
      }
    }
  }

  wanted = title_key(title)
  choices(staff, db, plan_id).filter(it => title_key(it.response.title) == wanted)
}

// Titles that read the same have the same key, whatever their case, spacing or unseen characters.
pub fn title_key(title: Str) -> Text {
  visible = unicode.split_where(title, unicode.is_default_ignorable).join("")
  unicode.name_key(unicode.words(visible).join(" "))
}
