// The rows that are saved. A form shows the message that follows each `where`.
import time
import server/private_rows { Private }
import server/store
import ../share/coverage { Coverage }
import ./wording { Fingerprint }

// ## Plans

pub type Title = Text
  where not it.is_blank() and it.char_count() <= 120, "Enter a title of up to 120 characters."

pub type Summary = Text
  where not it.is_blank() and it.char_count() <= 4_000,
    "Describe the plan in up to 4,000 characters."

pub type WebAddress = Text
  where it.starts_with("https://") and it.size <= 1_000,
    "Enter an address that begins with https://."

// `documents` is where the draft plan itself can be read.
pub data PlanDetails { title: Title, summary: Summary, documents: WebAddress?, last_day: time.Date }

pub data Plan { details: PlanDetails, published_at: Moment? = none }

// ## Letters

pub type Subject = Text
  where not it.is_blank() and it.char_count() <= 120, "Enter a subject of up to 120 characters."

pub data Letter { subject: Subject, sent_at: Moment }

// A wording can be costly to work out, so that's done once, as a paragraph arrives. If what counts
// as a copy ever changes, give this a new version whose `upgrade` does it again.
pub type Words { pub readonly text: Text, pub readonly fingerprint: Fingerprint }

pub fn Words.new(text: Str) -> Words { Words { text, fingerprint: wording.fingerprint(text) } }

pub Words is store.Row {
  version = 2
  fn upgrade(take old: Text) -> Words { Words(old) }
}

// The words are sealed, but not the coverage, so rules and counts never have to read a letter.
// `times_uncovered` goes up whenever a planner takes away its mark or its last link.
pub data Paragraph {
  words: Private<Words>,
  coverage: Coverage = :uncovered,
  times_uncovered: Int = 0,
}

// ## Responses

pub type ResponseText = Text
  where not it.is_blank() and it.char_count() <= 10_000,
    "Write a response of up to 10,000 characters."

pub type Amendment = Text
  where not it.is_blank() and it.char_count() <= 1_000,
    "Say what changes, in up to 1,000 characters."

pub type Outcome = plan_stays | plan_changes(how: Amendment)

// The title names the point that residents raised.
pub data Response { title: Title, text: ResponseText, outcome: Outcome }

// Only planners are told who last worked on a response. `revision` goes up with each edit.
pub data SavedResponse { response: Response, editor_id: Text, revision: Int = 1 }
