// The tests behind the rules that state.stet lists. Each compares the saved data before a change
// with the same data after it. In `all_changes`, `was` is none for a row that's being added, and
// `now` is none for one that's being removed.
import server/private_rows { Private }
import server/saved_state { Tx }
import ./phases
import ./roles { Role }
import ./state { State }

// ## Who may change what

pub fn names_are_own(before: State, after: State, tx: Tx) -> Bool {
  tx.role >= Role.planner.rank()
    or after.names.all_changes(before.names, (id, _, _) => id == tx.user_id)
}

pub fn only_leads_change_plans(before: State, after: State, tx: Tx) -> Bool {
  after.plans.all_changes(before.plans, (_, _, _) => tx.role >= Role.lead.rank())
}

pub fn only_authors_change_letters(before: State, after: State, tx: Tx) -> Bool {
  id = tx.user_id
  after.letters.all_changes(before.letters, (_, was, now) => is_left_to_author(was, now, id))
    and after.paragraphs.all_changes(before.paragraphs, (_, was, now) => {
      is_left_to_author(was?.words, now?.words, id)
    })
}

// Whether some words have stayed as they were, or else were added or removed by their author.
fn is_left_to_author<T: Equal>(was: Private<T>?, now: Private<T>?, user_id: Str) -> Bool {
  match (was, now) {
    (none, some(words)) | (some(words), none) => words.owner == user_id
    else => was == now
  }
}

// A resident's new paragraphs have to begin uncovered.
pub fn only_planners_answer(before: State, after: State, tx: Tx) -> Bool {
  is_planner = tx.role >= Role.planner.rank()
  after.responses.all_changes(before.responses, (_, _, _) => is_planner)
    and after.paragraphs.all_changes(before.paragraphs, (_, was, now) => {
      is_planner or now is none or now?.coverage == (was?.coverage else :uncovered)
    })
}

// ## When things may change

pub fn letters_come_in_time(before: State, after: State, tx: Tx) -> Bool {
  after.letters.all_changes(before.letters, (key, _, now) => {
    now is none
      or (before.plans.get(key.0) is some(plan) and phases.phase_of(plan, tx.now) == :open)
  })
}

// A paragraph only comes with a new letter, and only goes when its letter does.
pub fn sent_letters_stay_whole(before: State, after: State) -> Bool {
  after.paragraphs.all_changes(before.paragraphs, (key, was, now) => match (was, now) {
    (none, _) => not before.letters.has((key.0, key.1))
    (_, none) => not after.letters.has((key.0, key.1))
    else => true
  })
}

// This looks at the plan both before and after, so the change that publishes it can't also slip a
// letter in.
pub fn published_work_is_fixed(before: State, after: State) -> Bool {
  after.plans.all_changes(before.plans, (_, was, _) => was?.published_at is none)
    and after.letters.all_changes(
      before.letters,
      (key, _, _) => stays_unpublished(before, after, key.0),
    )
    and after.paragraphs.all_changes(
      before.paragraphs,
      (key, _, _) => stays_unpublished(before, after, key.0),
    )
    and after.responses.all_changes(
      before.responses,
      (key, _, _) => stays_unpublished(before, after, key.0),
    )
}

fn stays_unpublished(before: State, after: State, plan_id: Str) -> Bool {
  before.plans.get(plan_id)?.published_at is none and after.plans.get(plan_id)?.published_at is none
}

// Publishing goes by revisions to tell whether the lead has seen the latest words.
pub fn edits_raise_revisions(before: State, after: State) -> Bool {
  after.responses.all_changes(before.responses, (_, was, now) => match (was, now) {
    (some(earlier), some(edited)) => edited.revision > earlier.revision
    else => true
  })
}

// Marking the rest of a letter goes by this count to tell whether a paragraph has stayed uncovered.
pub fn uncovering_is_counted(before: State, after: State) -> Bool {
  after.paragraphs.all_changes(before.paragraphs, (_, was, now) => match (was, now) {
    (some(earlier), some(edited)) => if earlier.coverage is not :uncovered
        and edited.coverage is :uncovered {
      edited.times_uncovered > earlier.times_uncovered
    } else {
      edited.times_uncovered == earlier.times_uncovered
    }
    else => true
  })
}

// ## How rows agree with one another

pub fn published_plans_are_covered(before: State, after: State) -> Bool {
  after.plans.all_changes(before.plans, (id, _, now) => {
    now?.published_at is none or after.paragraphs.count_by(it => it.uncovered_in, id) == 0
  })
    and after.paragraphs.all_changes(before.paragraphs, (key, _, now) => {
      now?.coverage != :uncovered or after.plans.get(key.0)?.published_at is none
    })
}

pub fn paragraphs_have_letters(before: State, after: State) -> Bool {
  after.paragraphs.all_changes(before.paragraphs, (key, was, now) => {
    author_id = now?.words.owner else return true
    was?.words.owner == author_id or after.letters.get((key.0, key.1))?.owner == author_id
  })
}

pub fn letters_take_their_paragraphs(before: State, after: State) -> Bool {
  after.letters.all_changes(before.letters, (key, was, now) => {
    was is none or was?.owner == now?.owner or after.paragraphs.count_under(key) == 0
  })
}

pub fn links_lead_to_responses(before: State, after: State) -> Bool {
  after.paragraphs.all_changes(before.paragraphs, (key, was, now) => {
    paragraph = now else return true
    old_links = (was?.coverage else :uncovered).links()
    paragraph.coverage.links().all(id => old_links.has(id) or after.responses.has((key.0, id)))
  })
}

pub fn linked_responses_stay(before: State, after: State) -> Bool {
  after.responses.all_changes(before.responses, (key, _, now) => {
    now is not none or after.paragraphs.count_by(it => it.linked_to, key.1) == 0
  })
}
