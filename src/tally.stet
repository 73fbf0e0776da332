// The figures that the screens show. They're worked out from the paragraphs each time, so they
// can't fall behind.
import ./state { ParagraphKey, State }

// A resident who raises a point several times is in this set once.
pub fn residents_who_raised(db: State, response_id: Text) -> Set<Text> {
  claim every resident: Text {
    result.has(resident) == any key: ParagraphKey {
      db.paragraphs.row(key) is some(paragraph)
        and paragraph.words.owner == resident
        and paragraph.coverage is :linked(ids)
        and ids.has(response_id)
    }
  }

  claim (result.size > 0) == is_raised(db, response_id)

  linked = db.paragraphs.all_with_key(it => it.linked_to, response_id).values()
  Set.of(linked.map(paragraph => paragraph.words.owner))
}

pub spec fn is_raised(db: State, response_id: Text) -> Bool {
  any key: ParagraphKey {
    db.paragraphs.row(key)?.coverage is some(:linked(ids)) and ids.has(response_id)
  }
}

pub fn residents_who_wrote(db: State, plan_id: Str) -> Set<Text> {
  Set.of(db.letters.all().under(plan_id).map(row => row.value().owner))
}

pub data Totals { residents: Size, letters: Size, paragraphs: Size, uncovered: Size }

pub fn totals(db: State, plan_id: Str) -> Totals {
  Totals {
    residents: residents_who_wrote(db, plan_id).size,
    letters: db.letters.count_under(plan_id),
    paragraphs: db.paragraphs.count_under(plan_id),
    uncovered: db.paragraphs.count_by(it => it.uncovered_in, plan_id),
  }
}
