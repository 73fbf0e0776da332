// What the server saves, and the rules that it follows. Rows are held in memory, and each change is
// synced to a log on disk before the reply is sent.
import system
import time
import server/members
import server/private_rows { Private }
import server/saved_state
import server/store
import ./phases
import ./records { Letter, Paragraph, Plan, SavedResponse }
import ./roles { Role }
import ./rules

// A form shows the message that follows each `where`.
pub type UserName = Text
  where not it.is_blank() and it.char_count() <= 100, "Enter a name of up to 100 characters."

pub type LetterKey = (Text, Text)          // the plan and the letter
pub type ParagraphKey = (Text, Text, Int)  // the same, and then the position in the letter
pub type ResponseKey = (Text, Text)        // the plan and the response

pub data LetterIndexes { author: store.Index<Text> }

pub LetterIndexes is store.Indexes<LetterKey, Private<Letter>> {
  fn add_keys(edit self, _key: LetterKey, letter: Private<Letter>) { @author.add(letter.owner) }
}

// These find a plan's uncovered paragraphs, and those that are linked to a response.
pub data ParagraphIndexes { uncovered_in: store.Index<Text>, linked_to: store.Index<Text> }

pub ParagraphIndexes is store.Indexes<ParagraphKey, Paragraph> {
  fn add_keys(edit self, key: ParagraphKey, paragraph: Paragraph) {
    claim every id: Text {
      @uncovered_in.has(id)
        == ((old @uncovered_in).has(id) or (id == key.0 and paragraph.coverage is :uncovered))
    }

    claim every id: Text {
      @linked_to.has(id) == ((old @linked_to).has(id) or paragraph.coverage.links().has(id))
    }

    if paragraph.coverage is :uncovered { @uncovered_in.add(key.0) }
    for id in paragraph.coverage.links() { @linked_to.add(id) }
  }
}

pub type State {
  pub names: store.Table<Text, UserName> = store.Table(),  // by user id
  pub plans: store.Table<Text, Plan> = store.Table(),      // by id
  pub letters: store.Table<LetterKey, Private<Letter>, store.InMemory, LetterIndexes> =
    store.Table(),
  pub paragraphs: store.Table<ParagraphKey, Paragraph, store.InMemory, ParagraphIndexes> =
    store.Table(),
  pub responses: store.Table<ResponseKey, SavedResponse> = store.Table(),
}

pub State is store.Tables

pub const database = saved_state.Database<State>.new()

// Users sign in with an email address that they've shown is theirs. Their session is in a cookie.
pub const store_options: saved_state.Options = saved_state.Options {
  members: members.Options {
    token_transport: :cookie,
    names: :confirmed_emails,
    // Leads can demote or disable each other, so that one who leaves can be removed.
    top_role: Role.lead.rank(),
  },
  max_change_bytes: system.no_limit,  // A row of copies is one change, however many it has.
}

pub State is saved_state.Stored {
  keeps_members = true
  keeps_jobs = true
  staff_role = Role.planner.rank()  // The lowest rank for an export that takes `Staff`.

  // This runs after every change, whichever mutation, job or sign-up made it. If a rule is broken,
  // nothing is saved. Each `proved require` has `stet prove` show that no change can break it.
  fn rules(before: State, after: State, edit tx: saved_state.Tx) {
    // A new table won't compile until it's listed here, as a reminder to give it a rule.
    State { names: _, plans: _, letters: _, paragraphs: _, responses: _ } = after

    own_names = rules.names_are_own(before, after, tx)
    kept_own_names = tx.keeps_rule("only planners can set someone else's name", own_names)
    proved require kept_own_names

    by_lead = rules.only_leads_change_plans(before, after, tx)
    kept_by_lead = tx.keeps_rule("only a lead opens, edits or publishes a plan", by_lead)
    proved require kept_by_lead

    by_author = rules.only_authors_change_letters(before, after, tx)
    tx.guard_rule("only its author sends or withdraws a letter, and nobody rewords it", by_author)
    if not tx.skips_proof {
      proved require if before.is_valid() { by_author }
    }

    in_time = rules.letters_come_in_time(before, after, tx)
    kept_in_time = tx.keeps_rule("a letter is only taken while its plan is open", in_time)
    proved require kept_in_time

    whole = rules.sent_letters_stay_whole(before, after)
    kept_whole = tx.keeps_rule("a sent letter never gains or loses a paragraph", whole)
    proved require kept_whole

    by_planner = rules.only_planners_answer(before, after, tx)
    kept_by_planner = tx.keeps_rule("only planners answer letters", by_planner)
    proved require kept_by_planner

    fixed = rules.published_work_is_fixed(before, after)
    kept_fixed = tx.keeps_rule("what's published never changes", fixed)
    proved require kept_fixed

    revised = rules.edits_raise_revisions(before, after)
    kept_revised = tx.keeps_rule("each edit of a response raises its revision", revised)
    proved require kept_revised

    counted = rules.uncovering_is_counted(before, after)
    kept_counted = tx.keeps_rule("a paragraph counts the times that it's uncovered", counted)
    proved require kept_counted

    // A rule that allowed too much would be proved too, so these say what the rules are for.
    if not tx.skips_proof {
      proved require if before.is_valid() { letters_read_as_sent(before, after) }
      proved require if before.is_valid() { no_words_come_late(before, after, tx.now) }
    }
  }

  // These are proved too, and a new release tests them on the rows that it starts with.
  fn invariants(before: State, after: State, edit checks: saved_state.Checks) {
    covered = rules.published_plans_are_covered(before, after)
    kept_covered = checks.keeps_rule("nothing is published while a paragraph is uncovered", covered)
    proved require kept_covered

    in_letter = rules.paragraphs_have_letters(before, after)
    kept_in_letter = checks.keeps_rule("a paragraph is part of a letter by its author", in_letter)
    proved require kept_in_letter

    none_left = rules.letters_take_their_paragraphs(before, after)
    kept_none_left = checks.keeps_rule("a withdrawn letter leaves no paragraphs", none_left)
    proved require kept_none_left

    links_exist = rules.links_lead_to_responses(before, after)
    kept_links_exist = checks.keeps_rule("a link leads to a response in the same plan", links_exist)
    proved require kept_links_exist

    linked_stay = rules.linked_responses_stay(before, after)
    kept_linked_stay = checks.keeps_rule("a response that's linked isn't deleted", linked_stay)
    proved require kept_linked_stay

    proved require if before.is_valid() and checks.have_passed() { after.is_valid() }
  }
}

// At all times, each paragraph is in a letter by its author, is only linked to responses in its own
// plan, and is covered if that plan has been published.
pub spec fn State.is_valid(self) -> Bool {
  every key: ParagraphKey {
    if @paragraphs.row(key) is some(paragraph) {
      @letters.row((key.0, key.1))?.owner == paragraph.words.owner
        and every id in paragraph.coverage.links() { @responses.row((key.0, id)) is not none }
        and (paragraph.coverage is not :uncovered or @plans.row(key.0)?.published_at is none)
    }
  }
}

// Whether that plan exists, and isn't published yet. The code asks `access.unpublished_plan`.
pub spec fn State.has_unpublished_plan(self, plan_id: Str) -> Bool {
  @plans.row(plan_id) is some(plan) and plan.published_at is none
}

pub proof fn new_state_is_valid() { claim State {}.is_valid() }

// For as long as a letter is there, it has the same author, subject, date and words.
spec fn letters_read_as_sent(before: State, after: State) -> Bool {
  every key: ParagraphKey {
    if before.letters.row((key.0, key.1)) is some(sent)
        and after.letters.row((key.0, key.1)) is some(kept) {
      kept == sent and after.paragraphs.row(key)?.words == before.paragraphs.row(key)?.words
    }
  }
}

// A plan that isn't open gets no new paragraph, whether in a new letter or in an old one.
spec fn no_words_come_late(before: State, after: State, now: Moment) -> Bool {
  every key: ParagraphKey {
    if before.paragraphs.row(key) is none and after.paragraphs.row(key) is not none {
      before.plans.row(key.0) is some(plan)
        and plan.published_at is none
        and known_date(now) is some(today)
        and today <= plan.details.last_day
    }
  }
}

// A proof doesn't know that the time zone loads. To it, this is none if that fails.
fn known_date(now: Moment) -> time.Date? { phases.today(now) }
