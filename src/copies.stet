// Finds and counts the copies of a paragraph in its plan. wording.stet says what a copy is.
import server/backend { Staff, User }
import server/store
import ./access
import ./records { Paragraph }
import ./state { ParagraphKey, State }
import ./wording { Fingerprint }

// Opening a letter goes through at most this many paragraphs, however many other people send.
const max_compared = 1_000_000

// Gives the oldest first.
pub fn of_text(db: State, staff: Staff, plan_id: Str, text: Str) -> List<ParagraphKey> {
  wanted = wording.fingerprint(text)
  var found = List<ParagraphKey>()
  walk_plan(db, staff, plan_id, (fingerprint, _, saved) => {
    if fingerprint == wanted { found.push(saved.key()) }
  })

  found
}

// How many copies each of a letter's paragraphs has, counting itself. Gives none if the plan is too
// large.
pub fn count_for_letter(db: State, staff: Staff, plan_id: Str, letter_id: Str) -> List<Size>? {
  if db.paragraphs.count_under(plan_id) > max_compared { return none }
  wanted = db.paragraphs.all()
    .under((plan_id, letter_id))
    .map(saved => saved.read(it => fingerprint_of(staff, it)))
  var counts = Map.of(wanted, it => (it, Size(0)))
  walk_plan(db, staff, plan_id, (fingerprint, _, _) => {
    if edit counts.get(fingerprint) is some(count) { count += 1 }
  })

  wanted.map(it => counts.get(it) else panic("each has a count"))
}

// How many copies a text has, and its uncovered ones, oldest first.
pub data Group { count: Size = 0, uncovered: List<ParagraphKey> = [] }

pub fn group_all(db: State, staff: Staff, plan_id: Str) -> Map<Fingerprint, Group> {
  var found = Map<Fingerprint, Group>()
  walk_plan(db, staff, plan_id, (fingerprint, is_uncovered, saved) => {
    edit group = found.get_or_insert(fingerprint, Group {})
    group.count += 1
    if is_uncovered { group.uncovered.push(saved.key()) }
  })

  found
}

// This is for a change, and is much slower than comparing fingerprints. But a change is proved to
// keep to one text, and a proof can't take it that two texts with one fingerprint are copies.
pub fn is_worded_as(staff: Staff, paragraph: Paragraph, wanted_wording: Text) -> Bool {
  wording.of(access.words_of(staff, paragraph)) == wanted_wording
}

// Gives `visit` each paragraph's fingerprint, whether it's uncovered, and its row in the table,
// oldest first. An index would save going through the plan, but any query could then look up a
// sealed text in it.
fn walk_plan(
  db: State,
  staff: Staff,
  plan_id: Str,
  visit: fn(Fingerprint, Bool, store.IterRow<ParagraphKey, Paragraph>),
) {
  for saved in db.paragraphs.all().under(plan_id) {
    (fingerprint, is_uncovered) =
      saved.read(it => (fingerprint_of(staff, it), it.coverage is :uncovered))
    visit(fingerprint, is_uncovered, saved)
  }
}

// Unlike `access.words_of`, this can't pass on a refusal. It runs inside `read`, which saves
// copying the words, and takes no code that fails.
fn fingerprint_of(staff: Staff, paragraph: Paragraph) -> Fingerprint {
  access.unseal(User.of_staff(staff), paragraph.words).fingerprint catch _ {
    panic("a planner can read every letter")
  }
}
