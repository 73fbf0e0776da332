// How a paragraph has been dealt with. Planners change that one step at a time, so that two who
// work on the same paragraph don't undo each other.

pub type ResponseIds = List<Text> where not it.is_empty()

pub type Coverage = uncovered | needs_none | linked(response_ids: ResponseIds)

pub fn Coverage.links(self) -> List<Text> {
  if self is :linked(ids) { ids } else { [] }
}

// Copies of a paragraph are in one row if they have the same key, so the order of their links
// doesn't count. Sorting by it gives the uncovered row, the one that needs none, and then the rest.
pub data RowKey { is_covered: Bool, sorted_links: List<Text> }

pub RowKey is Ordered

pub fn Coverage.row_key(self) -> RowKey {
  claim result.is_covered == (self is not :uncovered)
  claim every id: Text { result.sorted_links.has(id) == @links().has(id) }

  RowKey { is_covered: self is not :uncovered, sorted_links: @links().sorted() }
}

// A link takes the place of a mark that no response is needed.
pub fn Coverage.with_link(self, id: Text) -> Coverage {
  claim every other: Text {
    result.links().has(other) == (other == id or @links().has(other))
  }

  claim if @links().all_distinct(it => it) { result.links().all_distinct(it => it) }

  var ids = @links()
  if not ids.has(id) { ids.push(id) }
  :linked(ids)
}

pub fn Coverage.without_link(self, id: Text) -> Coverage {
  claim every other: Text {
    result.links().has(other) == (other != id and @links().has(other))
  }

  // Losing its last response never leaves a paragraph looking as if it needed none.
  claim (result is :needs_none) == (self is :needs_none)

  :linked(ids) = self else return self
  rest = ids.filter(other => other != id)
  if rest.is_empty() { :uncovered } else { :linked(rest) }
}

expect Coverage.needs_none.with_link("a").with_link("b").with_link("a").links() == ["a", "b"]
expect Coverage.uncovered.with_link("a").without_link("a") == :uncovered
