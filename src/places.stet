// Where a paragraph is. Requests and replies name its parts, as a ParagraphId. A table's key can't
// be a record, so the store has the same parts as a ParagraphKey. Convert only by these functions.
import ./state { ParagraphKey }

// `position` counts from 0.
pub data ParagraphId { plan_id: Text, letter_id: Text, position: Int }

pub fn ParagraphId.of(key: ParagraphKey) -> ParagraphId {
  claim result == id_of(key)

  (plan_id, letter_id, position) = key
  ParagraphId { plan_id, letter_id, position }
}

// Other claims call this too, so it has one of its own.
pub fn ParagraphId.key(self) -> ParagraphKey {
  claim id_of(result) == self

  (@plan_id, @letter_id, @position)
}

pub spec fn id_of(key: ParagraphKey) -> ParagraphId {
  ParagraphId { plan_id: key.0, letter_id: key.1, position: key.2 }
}
