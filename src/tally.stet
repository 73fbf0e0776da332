// The figures that the screens show. They're worked out from the paragraphs each time, so they
// can't fall behind.
import ./state { LetterKey, ParagraphKey, State }

// A resident who raises a point several times is in this set once.
pub fn residents_who_raised(db: State, plan_id: Str, response_id: Text) -> Set<Text> {
  claim every resident: Text {
    result.has(resident) == any key: ParagraphKey {
      key.0 == plan_id
        and db.paragraphs.row(key) is some(paragraph)
        and paragraph.words.owner == resident
        and paragraph.coverage is :linked(ids)
        and ids.has(response_id)
    }
  }

  claim (result.size > 0) == is_raised(db, plan_id, response_id)

  // A list of the paragraphs themselves would hold all of their words at once.
  linked = db.paragraphs.all_with_key(it => it.linked_to, response_id).keys()
  Set.of(linked.filter_map(key => if key.0 == plan_id {
    db.paragraphs.get(key)?.words.owner
  } else {
    none
  }))
}

pub spec fn is_raised(db: State, plan_id: Str, response_id: Text) -> Bool {
  any key: ParagraphKey {
    key.0 == plan_id
      and db.paragraphs.row(key)?.coverage is some(:linked(ids))
      and ids.has(response_id)
  }
}

pub fn residents_who_wrote(db: State, plan_id: Str) -> Set<Text> {
  claim every resident: Text {
    result.has(resident)
      == any key: LetterKey { key.0 == plan_id and db.letters.row(key)?.owner == resident }
  }

  // Every screen of the desk waits for this, so it doesn't hold all of the letters at once.
  var found = Set<Text>()
  for row in db.letters.all().under(plan_id) {
    invariant every resident: Text {
      found.has(resident) == any key: LetterKey {
        key.0 == plan_id
          and db.letters.row(key)?.owner == resident
          and not _rest.rows_left().has(key)
      }
    }

    _ = found.add(row.value().owner)
  }

  found
}

pub data Totals { residents: Size, letters: Size, paragraphs: Size, uncovered: Size }

pub fn totals(db: State, plan_id: Str) -> Totals {
  Totals {
    residents: residents_who_wrote(db, plan_id).size,
    letters: db.letters.count_under(plan_id),
    paragraphs: db.paragraphs.count_under(plan_id),
    uncovered: db.paragraphs.count_by(it => it.uncovered_in, plan_id),
  }
}
