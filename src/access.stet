// Who may see and do what. Queries and mutations ask these functions, and don't test the user
// themselves. An export that takes `Staff` is only for planners.
import calls
import server/backend { Staff, User }
import server/private_rows { Private }
import ./records { Letter, Paragraph, Plan, SavedResponse }
import ./roles { Role }
import ./state { LetterKey, ParagraphKey, State }

pub fn check_is_lead(staff: Staff) {
  if staff.role < Role.lead.rank() { fail calls.forbidden("Only a lead planner can do that.") }
}

pub fn check_is_resident(user: User) {
  if user.role >= Role.planner.rank() {
    fail calls.forbidden("Letters come from residents, and you're signed in as a planner.")
  }
}

// ## Plans

pub fn plan(db: State, id: Str) -> Plan {
  db.plans.get(id) else fail calls.not_found("There's no such plan.")
}

// Every change to a plan, or to what belongs to it, begins here.
pub fn unpublished_plan(db: State, id: Str) -> ignorable Plan {
  found = plan(db, id)
  if found.published_at is not none {
    fail calls.invalid("The answers for this plan have been published, so nothing can change now.")
  }

  found
}

// ## Letters

// Someone else's letter gets the same answer as one that doesn't exist.
const no_such_letter = "That letter can't be found. It may have been withdrawn."

// This is the only way to a letter's subject or its words, as the claim in main.stet shows.
pub fn unseal<T: Copy + Owned>(user: User, sealed: Private<T>) -> read T {
  from sealed

  // Residents can never read one another's letters.
  claim if succeeds and user.role == Role.resident.rank() { sealed.owner == user.id }
  claim succeeds == (sealed.owner == user.id or user.role >= Role.planner.rank())
  claim if succeeds { identical(Private<T>(sealed.owner, result), sealed) }

  reads_for = if user.role >= Role.planner.rank() { sealed.owner } else { user.id }
  sealed.read(private_rows.read_as(reads_for)) else fail calls.not_found(no_such_letter)
}

// A planner is never refused. This doesn't panic on that, so that the claims about a row of copies,
// which say nothing of a panic, have to show it.
pub fn words_of(staff: Staff, paragraph: Paragraph) -> Text {
  unseal(User.of_staff(staff), paragraph.words).text
}

pub fn own_letter_keys(db: State, user: User) -> List<LetterKey> {
  claim every key: LetterKey { result.has(key) == (db.letters.row(key)?.owner == user.id) }
  claim result.all_distinct(key => key)

  db.letters.all_with_key(it => it.author, user.id).keys()
}

pub fn own_letter(db: State, user_id: Str, plan_id: Str, id: Str) -> Private<Letter> {
  if db.letters.get((plan_id, id)) is some(letter) and letter.owner == user_id { return letter }
  fail calls.not_found(no_such_letter)
}

pub fn any_letter(db: State, _: Staff, plan_id: Str, id: Str) -> Private<Letter> {
  db.letters.get((plan_id, id)) else fail calls.not_found(no_such_letter)
}

pub fn any_paragraph(db: State, _: Staff, key: ParagraphKey) -> Paragraph {
  db.paragraphs.get(key) else fail calls.not_found(no_such_letter)
}

// ## Responses
// Until they're published, only planners may see them.

// Gives each with its id.
pub fn draft_responses(db: State, _: Staff, plan_id: Str) -> List<(Text, SavedResponse)> {
  _ = plan(db, plan_id)
  responses_of(db, plan_id)
}

pub fn draft_response(db: State, _: Staff, plan_id: Str, id: Str) -> ignorable SavedResponse {
  db.responses.get((plan_id, id)) else fail calls.not_found("That response no longer exists.")
}

pub fn published_responses(db: State, plan_id: Str) -> List<(Text, SavedResponse)>? {
  if plan(db, plan_id).published_at is none { none } else { responses_of(db, plan_id) }
}

fn responses_of(db: State, plan_id: Str) -> List<(Text, SavedResponse)> {
  claim every (id, saved) in result { db.responses.row((plan_id, id)) == saved }
  claim every id: Text {
    if db.responses.row((plan_id, id)) is not none {
      any (listed, _) in result { listed == id }
    }
  }

  claim every j in 0..result.size {
    every i in 0..j { result[i].0 < result[j].0 }
  }

  db.responses.all().under(plan_id).to_list().map(((key, saved)) => (key.1, saved))
}
