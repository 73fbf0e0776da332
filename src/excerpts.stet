// A paragraph as planners are shown it, with the letter that it's from and who wrote that.
import calls
import server/backend { Staff, User }
import server/members { Members }
import server/store
import ../share/coverage { Coverage }
import ./access
import ./account
import ./places { ParagraphId }
import ./records { Letter, Paragraph }
import ./state { database, ParagraphKey, State }

// Two accounts may have the same name, so it's the address that says whose a letter is.
pub data Author { name: Text, email: Text, is_disabled: Bool }

pub data Heading { id: Text, author: Author, subject: Text, sent_at: Moment }
pub data DeskParagraph { at: ParagraphId, text: Text, coverage: Coverage, times_uncovered: Int }
pub data Excerpt { heading: Heading, paragraph: DeskParagraph }

// Addresses aren't in the State, and a query that takes that can't ask for them.
pub fn read_with_accounts<T: Copy + Owned>(
  _: Staff,
  read_from: pure fn(State, Members) -> T fails calls.CallError,
) -> T {
  // The accounts come second, so that they have the author of every letter.
  saved = database.state()
  accounts = database.members()
  store.read_state(saved, db => read_from(db, accounts))
}

pub fn at(db: State, accounts: Members, staff: Staff, key: ParagraphKey) -> Excerpt {
  Excerpt {
    heading: heading_of(db, accounts, staff, key.0, key.1),
    paragraph: open_paragraph(staff, key, access.any_paragraph(db, staff, key)),
  }
}

pub fn heading_of(db: State, accounts: Members, staff: Staff, plan_id: Str, id: Str) -> Heading {
  sealed = access.any_letter(db, staff, plan_id, id)
  Letter { subject, sent_at } = access.unseal(User.of_staff(staff), sealed)
  Heading { id, author: author_of(db, accounts, sealed.owner), subject, sent_at }
}

fn author_of(db: State, accounts: Members, id: Str) -> Author {
  member = accounts.get(id) else panic("only an unaccepted account is ever removed")
  Author { name: account.name_of(db, id), email: member.name, is_disabled: member.disabled }
}

pub fn open_paragraph(staff: Staff, key: ParagraphKey, paragraph: Paragraph) -> DeskParagraph {
  DeskParagraph {
    at: ParagraphId.of(key),
    text: access.words_of(staff, paragraph),
    coverage: paragraph.coverage,
    times_uncovered: paragraph.times_uncovered,
  }
}
