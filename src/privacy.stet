// Proves that what a visitor or a resident is sent doesn't depend on anything that's hidden from
// them. Each proof makes a call in any two States that look alike to its caller, and shows that
// both give the same reply or the same refusal. Nothing runs this code.
//
// It only covers the exports that it calls, so add each new one that doesn't take `Staff`.
part privacy_lemmas

import server/backend { Now, Tx, User }
import ./access
import ./account
import ./letters { NewLetter }
import ./plans
import ./records { SavedResponse }
import ./report
import ./roles { Role }
import ./state { LetterKey, ParagraphKey, State }
import ./tally

// ## What may be known
// Whatever these don't mention may differ, such as the subject and words of a letter. They don't
// call access.stet, or a mistake there would change the rule along with the code.

spec fn look_alike_to_visitors(a: State, b: State) -> Bool {
  identical(a.plans, b.plans) and every plan_id: Text {
    if a.plans.row(plan_id)?.published_at is not none { have_same_outline(a, b, plan_id) }
  }
}

// A resident also knows their own name and letters, but not how those are being covered.
spec fn look_alike_to_resident(a: State, b: State, id: Text) -> Bool {
  same_letters = every key: LetterKey {
    if a.letters.row(key)?.owner == id or b.letters.row(key)?.owner == id {
      identical(a.letters.row(key), b.letters.row(key))
    }
  }

  same_words = every key: ParagraphKey {
    if a.paragraphs.row(key)?.words.owner == id or b.paragraphs.row(key)?.words.owner == id {
      identical(a.paragraphs.row(key)?.words, b.paragraphs.row(key)?.words)
    }
  }

  look_alike_to_visitors(a, b)
    and a.names.row(id) == b.names.row(id)
    and same_letters
    and same_words
}

// A plan's responses, and what its counts are made from: the links, and the authors' account ids.
spec fn have_same_outline(a: State, b: State, plan_id: Text) -> Bool {
  same_responses = every id: Text {
    identical(a.responses.row((plan_id, id))?.response, b.responses.row((plan_id, id))?.response)
  }

  same_letters = every key: LetterKey {
    if key.0 == plan_id { a.letters.row(key)?.owner == b.letters.row(key)?.owner }
  }

  same_paragraphs = every key: ParagraphKey {
    if key.0 == plan_id {
      a.paragraphs.row(key)?.words.owner == b.paragraphs.row(key)?.words.owner
        and a.paragraphs.row(key)?.coverage == b.paragraphs.row(key)?.coverage
    }
  }

  same_responses and same_letters and same_paragraphs
}

// ## Visitors

pub fn board_keeps_secrets(a: State, b: State, now: Now, id: Text) -> ProofOnly<Bool>
    fails nothing {
  proved require look_alike_to_visitors(a, b)
  claim result

  same_list = agree(a, b, db => plans.list(db, now))
  same_plan = agree(a, b, db => plans.one(db, now, id))
  same_viewer = agree(a, b, db => account.viewer(none, db))
  proof_only(same_list and same_plan and same_viewer)
}

pub fn report_keeps_secrets(a: State, b: State, plan_id: Text) -> ProofOnly<Bool> fails nothing {
  proved require look_alike_to_visitors(a, b)
  claim result

  same_report(a, b, plan_id)
  agree(a, b, db => report.published(db, plan_id))
}

// ## Residents

pub fn account_keeps_secrets(a: State, b: State, user: User) -> ProofOnly<Bool> fails nothing {
  proved require user.role == Role.resident.rank() and look_alike_to_resident(a, b, user.id)
  claim result

  same_me = agree(a, b, db => account.me(user, db))
  same_viewer = agree(a, b, db => account.viewer(user, db))
  proof_only(same_me and same_viewer)
}

pub fn own_letters_keep_secrets(a: State, b: State, user: User) -> ProofOnly<Bool> fails nothing {
  proved require user.role == Role.resident.rank() and look_alike_to_resident(a, b, user.id)
  claim result

  same_own_keys(a, b, user)
  agree(a, b, db => letters.mine(user, db))
}

pub fn opened_letter_keeps_secrets(
  a: State,
  b: State,
  user: User,
  plan_id: Text,
  id: Text,
) -> ProofOnly<Bool> fails nothing {
  proved require user.role == Role.resident.rank() and look_alike_to_resident(a, b, user.id)
  proved require a.is_valid() and b.is_valid()
  claim result

  same_report(a, b, plan_id)
  if a.letters.get((plan_id, id))?.owner == user.id { same_own_paragraphs(a, b, user, plan_id, id) }
  agree(a, b, db => letters.one(user, db, plan_id, id))
}

pub fn withdrawing_keeps_secrets(
  edit a: State,
  edit b: State,
  user: User,
  edit tx: Tx,
  plan_id: Text,
  id: Text,
) -> ProofOnly<Bool> fails nothing {
  proved require user.role == Role.resident.rank() and look_alike_to_resident(a, b, user.id)
  proved require tx.user_id == user.id
  claim result

  from_a = outcome(() => letters.withdraw(user, edit a, edit tx, plan_id, id))
  from_b = outcome(() => letters.withdraw(user, edit b, edit tx, plan_id, id))
  proof_only(identical(from_a, from_b))
}

// This leaves out the new letter's id, which the store makes up.
pub fn sending_keeps_secrets(
  edit a: State,
  edit b: State,
  user: User,
  edit tx: Tx,
  plan_id: Text,
  letter: NewLetter,
) -> ProofOnly<Bool> fails nothing {
  proved require user.role == Role.resident.rank() and look_alike_to_resident(a, b, user.id)
  claim result

  same_own_keys(a, b, user)
  from_a = outcome(() => { _ = letters.send(user, edit a, edit tx, plan_id, letter) })
  from_b = outcome(() => { _ = letters.send(user, edit b, edit tx, plan_id, letter) })
  proof_only(identical(from_a, from_b))
}

// ## Comparing

// A refusal can give a secret away too.
type Outcome<T, E> = replied(T) | refused(E)

fn agree<T, E>(a: State, b: State, ask: fn(State) -> T fails E) -> ProofOnly<Bool> {
  from_a = outcome(() => ask(a))
  from_b = outcome(() => ask(b))
  proof_only(identical(from_a, from_b))
}

fn outcome<T, E>(call: fn() -> T fails E) -> Outcome<T, E> {
  :replied(call() catch refusal { return :refused(refusal) })
}
