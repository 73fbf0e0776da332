// The texts in a plan that still have to be covered, each listed once.
import calls
import fields
import extra/data_table { Query }
import ../../src/desk
import ../../src/uncovered_texts { UncoveredText }
import ./desk_layout { DeskLayout }
import ./letter_parts { CopiesLink, ParagraphSource }
import ./reading { ResidentParagraph }
import ./response_parts { residents_text }

data Entry { id: Text, text: UncoveredText }

Entry is fields.Fields

fn Entry.new(text: UncoveredText) -> Entry {
  at = text.oldest.paragraph.at
  Entry { id: "{at.letter_id}/{at.position}", text }
}

// Each plan's search and page. A search has words from letters, so it can't go in the address, and
// it's kept here for a planner who comes back to the list.
var queries = Map<Text, Query>()

view UncoveredScreen(plan_id: Text) at "/desk/{plan_id}/uncovered" in DeskLayout {
  live totals = await Server.desk.totals(plan_id)
  live query = @queries.get(plan_id) else Query { page_size: 50 }
  live latest = Server.desk.uncovered(plan_id, @query)
  live found = calls.keep_previous(@latest)
  live table = data_table.table(
    @found.value.map(page => page.rows.map(it => Entry(it))),
    entry => entry.id,
    [],
    @query,
    server_total: @found.value?.total else 0,
    is_loading: @found.is_stale,
    on.query: @queries[plan_id] = value,
  )

  if @totals.uncovered == 0 {
    <p class="empty">"No paragraphs are uncovered."</p>
  } else {
    <data_table.Search table={@table} label="Search the uncovered paragraphs" data-never-store=""/>
    if @found.value?.total == 0 {
      <p class="empty">"No uncovered paragraph has those words."</p>
    }
    <ul id={@table.top_id} class="list excerpts" aria-busy={@table.is_busy}>
      for entry in @table.records key entry.id { <UncoveredEntry text={entry.text}/> }
    </ul>
    <data_table.Footer table={@table}/>
  }
}

view UncoveredEntry(text: UncoveredText) {
  live paragraph = text.oldest.paragraph

  <li>
    <div>
      <ResidentParagraph class="prose" text={@paragraph.text}/>
      if text.uncovered == 1 {
        <ParagraphSource at={@paragraph.at} heading={text.oldest.heading}/>
      } else {
        <small>
          "{text.uncovered.with_commas()} uncovered, from {residents_text(text.residents)}"
        </small>
      }
    </div>
    <CopiesLink at={@paragraph.at} count={text.copies}/>
  </li>
}
