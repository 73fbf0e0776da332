// A resident's own letters.
import calls
import server/backend { Tx, User }
import server/private_rows { Private }
import ../share/letter_text
import ./access
import ./phases
import ./records { Letter, Paragraph, Subject, Words }
import ./report { Answer }
import ./roles { Role }
import ./state { ParagraphKey, State }
import ./tally

// Every paragraph holds up publishing, so one account mustn't be able to add them without end.
const max_letters_per_plan = 10

pub type LetterBody = Text
  where letter_text.fits(it), "Write a letter of up to 100 paragraphs and 50,000 characters."

pub data NewLetter { subject: Subject, body: LetterBody }

pub data OwnLetter {
  key id: Text,
  plan_id: Text,
  plan_title: Text,
  subject: Text,
  sent_at: Moment,
  is_answered: Bool,
}

// A paragraph has no answers until they're published. If it has none then, it needed none.
pub data OwnParagraph { text: Text, answers: List<Answer> }
pub data OpenedLetter { letter: OwnLetter, paragraphs: List<OwnParagraph> }

// Gives the newest first.
export query mine(user: User, db: State) -> List<OwnLetter> {
  access.own_letter_keys(db, user)
    .sorted_by(key => key.1)
    .reversed()
    .map(((plan_id, id)) => describe(db, user, plan_id, id))
}

export query one(user: User, db: State, plan_id: Text, letter_id: Text) -> OpenedLetter {
  // A letter opens for its author, and for nobody else.
  claim if db.is_valid() {
    succeeds
      == (db.letters.row((plan_id, letter_id))?.owner == user.id
        and db.plans.row(plan_id) is not none)
  }

  // It has each of its saved paragraphs, in order, with just the responses that each is linked to.
  spec rows = db.paragraphs.all().under((plan_id, letter_id)).to_list()
  claim if succeeds { result.paragraphs.size == rows.size }
  claim if succeeds and db.is_valid() {
    every i, shown in result.paragraphs { i < rows.size and shows(db, plan_id, rows[i].1, shown) }
  }

  claim if succeeds {
    result.letter.is_answered == (db.plans.row(plan_id)?.published_at is not none)
  }

  letter = describe(db, user, plan_id, letter_id)
  published = report.published(db, plan_id)?.answers else []
  saved = db.paragraphs.all().under((plan_id, letter_id)).to_list()

  // No link is dropped for want of its answer.
  prove if db.is_valid() and letter.is_answered {
    every (_, paragraph) in saved {
      paragraph.coverage is not :uncovered and every id in paragraph.coverage.links() {
        tally.is_raised(db, plan_id, id) and published.any(it => it.id == id)
      }
    }
  }

  paragraphs = saved.map(((_, paragraph)) => weave(user, paragraph, published))
  OpenedLetter { letter, paragraphs }
}

fn weave(user: User, paragraph: Paragraph, published: [Answer]) -> OwnParagraph {
  spec links = paragraph.coverage.links()
  claim if succeeds {
    every answer in result.answers { published.has(answer) }
  }

  claim if succeeds and every id in links { published.any(it => it.id == id) } {
    result.answers.map(it => it.id) == links
      and result.answers.is_empty() == (paragraph.coverage is not :linked(_))
  }

  OwnParagraph {
    text: access.unseal(user, paragraph.words).text,
    answers: paragraph.coverage.links().filter_map(id => published.first_where(it => it.id == id)),
  }
}

// The page says "needs no response" of a published paragraph that has no answers, so it mustn't
// have none for any other reason.
spec fn shows(db: State, plan_id: Text, saved: Paragraph, shown: OwnParagraph) -> Bool {
  has_text(saved, shown.text)
    and if db.plans.row(plan_id)?.published_at is none {
      shown.answers.is_empty()
    } else {
      shown.answers.map(answer => answer.id) == saved.coverage.links()
        and shown.answers.is_empty() == (saved.coverage is :needs_none)
        and every answer in shown.answers { report.is_true_to(db, plan_id, answer) }
    }
}

spec fn has_text(saved: Paragraph, text: Text) -> Bool {
  any words: Words {
    Private(saved.words.owner, words) == saved.words and words.text == text
  }
}

fn describe(db: State, user: User, plan_id: Str, id: Str) -> OwnLetter {
  Letter { subject, sent_at } = access.unseal(user, access.own_letter(db, user.id, plan_id, id))
  plan = access.plan(db, plan_id)
  is_answered = plan.published_at is not none
  OwnLetter { id, plan_id, plan_title: plan.details.title, subject, sent_at, is_answered }
}

export mutation send(
  user: User,
  edit db: State,
  edit tx: Tx,
  plan_id: Text,
  letter: NewLetter,
) -> Text {
  // Each paragraph that was written is saved in its place, and begins uncovered.
  spec written = letter_text.paragraphs(letter.body)
  claim if succeeds {
    every position, text in written {
      db.paragraphs.row((plan_id, result, position))
        == Paragraph { words: Private(tx.user_id, Words(text)), coverage: :uncovered }
    }
  }

  // It saves no words that weren't written.
  claim if succeeds {
    every key: ParagraphKey {
      if (old db).paragraphs.row(key) is none and db.paragraphs.row(key) is not none {
        key.0 == plan_id and key.1 == result and 0 <= key.2 < written.size
      }
    }
  }

  claim if succeeds {
    db.letters.row((plan_id, result))
      == Private(tx.user_id, Letter { subject: letter.subject, sent_at: tx.now })
  }

  // A new letter doesn't take the place of an earlier one.
  claim every key: ParagraphKey {
    if (old db).paragraphs.row(key) is some(earlier) { db.paragraphs.row(key) == earlier }
  }

  // A server that refused every letter would lose none, so this says exactly when one is taken.
  claim succeeds
    == (user.role < Role.planner.rank()
      and (old db).plans.row(plan_id) is some(plan)
      and plan.published_at is none
      and phases.today(tx.now) <= plan.details.last_day
      and access.own_letter_keys(old db, user).count(key => key.0 == plan_id) < 10)

  access.check_is_resident(user)
  check_takes_letters(db, plan_id, tx.now)
  if access.own_letter_keys(db, user).count(key => key.0 == plan_id) >= max_letters_per_plan {
    fail calls.invalid(
      "You've sent {max_letters_per_plan} letters about this plan. Withdraw one to send another."
    )
  }

  id = tx.new_id()
  db.letters.insert((plan_id, id), Private(tx.user_id, Letter {
    subject: letter.subject,
    sent_at: tx.now,
  }))

  for position, text in letter_text.paragraphs(letter.body) {
    // The rules' proofs need to know that no earlier paragraph is replaced.
    invariant every key: ParagraphKey {
      if (old db).paragraphs.row(key) is not none { db.paragraphs.row(key) is not none }
    }

    db.paragraphs.insert((plan_id, id, position), Paragraph {
      words: Private(tx.user_id, Words(text)),
    })
  }

  id
}

fn check_takes_letters(db: State, plan_id: Str, now: Moment) {
  match phases.phase_of(access.plan(db, plan_id), now) {
    :open => {}
    :answering => fail calls.invalid("Your letter wasn't sent, because the last day has passed.")
    :published => fail calls.invalid(
      "Your letter wasn't sent, because the answers have already been published."
    )
  }
}

// A letter never changes, so its id says all that the resident saw.
export mutation withdraw(_: User, edit db: State, edit tx: Tx, plan_id: Text, letter_id: Text) {
  claim succeeds
    == ((old db).letters.row((plan_id, letter_id))?.owner == tx.user_id
      and (old db).has_unpublished_plan(plan_id))

  // It takes that letter's paragraphs, and none from its author's other letters.
  claim if succeeds { db.letters.row((plan_id, letter_id)) is none }
  claim every key: ParagraphKey {
    if key.0 != plan_id or key.1 != letter_id {
      db.paragraphs.row(key) == (old db).paragraphs.row(key)
    }
  }

  _ = access.own_letter(db, tx.user_id, plan_id, letter_id)
  access.unpublished_plan(db, plan_id)
  db.letters.remove((plan_id, letter_id))
  _ = db.paragraphs.remove_range(:under((plan_id, letter_id)))
}
