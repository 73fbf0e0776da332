// A text's copies in one plan, in a row for each way that they're covered.
import server/backend { Staff, User }
import ../share/coverage { Coverage }
import ./access
import ./covering { ParagraphId }
import ./desk { Excerpt, Heading }
import ./state { State }
import ./wording

// A text in the words of its oldest copy, with a row for each way that its copies are covered.
pub data CopiedText { text: Text, rows: List<CopyRow> }
pub data CopyRow { coverage: Coverage, copies: List<ListedCopy> }
pub data ListedCopy { at: ParagraphId, heading: Heading }

// Gives none if there's no such paragraph, as when its letter has been withdrawn.
export query words_at(staff: Staff, db: State, at: ParagraphId) -> Text? {
  paragraph = try db.paragraphs.get((at.plan_id, at.letter_id, at.position))
  access.unseal(User.of_staff(staff), paragraph.words)
}

// There are no rows if the plan has no copy of `text`. Each row has its oldest copy first.
export query list(staff: Staff, plan_id: Text, text: Text) -> CopiedText {
  desk.read_with_accounts(staff, (db, accounts) => {
    wanted = wording.of(text)
    var oldest: Text? = none, rows = Map<(Bool, List<Text>), CopyRow>()
    for saved in db.paragraphs.all().under(plan_id) {
      if desk.wording_of(staff, saved.value()) != wanted { continue }
      Excerpt { heading, paragraph } = desk.excerpt(db, accounts, staff, saved.key())
      if oldest is none { oldest = paragraph.text }
      coverage = paragraph.coverage
      edit row = rows.get_or_insert(coverage.row_key(), CopyRow { coverage, copies: [] })
      row.copies.push(ListedCopy { at: paragraph.at, heading })
    }

    CopiedText {
      text: oldest else text,
      rows: rows.values().sorted_by(row => row.coverage.row_key()),
    }
  })
}
