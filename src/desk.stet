// The letters as planners see them, with what's still uncovered.
import server/backend { Staff, User }
import ./access
import ./account
import ./coverage { Coverage }
import ./covering { ParagraphId }
import ./records { Letter, Paragraph }
import ./state { ParagraphKey, State }

pub data Heading { id: Text, author: Text, subject: Text, sent_at: Moment }
pub data DeskParagraph { at: ParagraphId, text: Text, coverage: Coverage }
pub data DeskLetter { heading: Heading, paragraphs: List<DeskParagraph> }

export query letter(staff: Staff, db: State, plan_id: Text, letter_id: Text) -> DeskLetter {
  open_letter(db, staff, plan_id, letter_id)
}

fn open_letter(db: State, staff: Staff, plan_id: Str, id: Str) -> DeskLetter {
  rows = db.paragraphs.all().under((plan_id, id)).to_list()
  DeskLetter {
    heading: heading_of(db, staff, plan_id, id),
    paragraphs: rows.map(((key, paragraph)) => open_paragraph(staff, key, paragraph)),
  }
}

fn heading_of(db: State, staff: Staff, plan_id: Str, id: Str) -> Heading {
  sealed = access.any_letter(db, staff, plan_id, id)
  Letter { subject, sent_at } = access.unseal(User.of_staff(staff), sealed)
  Heading { id, author: account.name_of(db, sealed.owner), subject, sent_at }
}

fn open_paragraph(staff: Staff, key: ParagraphKey, paragraph: Paragraph) -> DeskParagraph {
  (plan_id, letter_id, position) = key
  DeskParagraph {
    at: ParagraphId { plan_id, letter_id, position },
    text: access.unseal(User.of_staff(staff), paragraph.words),
    coverage: paragraph.coverage,
  }
}
