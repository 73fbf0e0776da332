// Where a planner covers all the copies of one text, a row at a time.
import fields
import extra/data_table { DataTable }
import ../../src/copy_rows { CopyRow, ListedCopy }
import ../../src/covering { ParagraphId }
import ../../src/desk
import ../../src/plans
import ../../src/responses { Choice }
import ./desk_layout { DeskLayout }
import ./inbox_screens { AuthorLabel, ParagraphLink, copies_text }
import ./layout { BackLink }

// The address names one of the copies, since it mustn't have anything of their words.
view CopiesScreen(
  plan_id: Text,
  letter_id: Text,
  number: Size,
) at "/desk/{plan_id}/copies/{letter_id}/{number}" in DeskLayout {
  live plan = await Server.plans.one(plan_id)
  live all_responses = await Server.responses.choices(plan_id)
  live named =
    await Server.copy_rows.words_at(ParagraphId { plan_id, letter_id, position: number - 1 })

  // This keeps its first value, so the screen goes on if that copy is withdrawn.
  var opened = @named

  <title>"Copies of a paragraph about {@plan.details.title}"</title>
  <div class="row"><BackLink href="/desk/{plan_id}/uncovered" label="All that's uncovered"/></div>
  if @opened is some(words) {
    <Copies plan_id={plan_id} words={words} all_responses={@all_responses}/>
  } else {
    <p class="empty">"That paragraph can't be found. Its letter may have been withdrawn."</p>
  }
}

view Copies(plan_id: Text, words: Text, all_responses: [Choice]) {
  live found = Server.copy_rows.list(plan_id, words)

  if @found is some(copied) {
    if copied.rows.is_empty() {
      <p class="empty">"Every copy of this text has been withdrawn."</p>
    } else {
      <h2>"{copies_text(copied.rows.sum(row => row.copies.size))} of this text"</h2>
      <blockquote class="words prose">{copied.text}</blockquote>
      <ul class="copy-rows">
        for row in copied.rows key row.coverage.row_key() {
          <li class.uncovered={row.coverage is :uncovered}>
            <h3>{row_title(row, all_responses)}</h3>
            <RowLetters copies={row.copies}/>
          </li>
        }
      </ul>
    }
  }
}

fn row_title(row: CopyRow, all_responses: [Choice]) -> Text {
  count = row.copies.size.with_commas()
  match row.coverage {
    :uncovered => "{count} uncovered"
    :needs_none => "{count} needing none"
    :linked(ids) => "{count} linked to {titles(ids, all_responses)}"
  }
}

fn titles(ids: [Text], all_responses: [Choice]) -> Text {
  ids
    .filter_map(id => all_responses.first_where(it => it.id == id))
    .map(it => Text("“{it.response.title}”"))
    .join(", ")
}

data LetterRow { id: Text, subject: Text, author: Text, email: Text, listed: ListedCopy }

LetterRow is fields.Fields

fn LetterRow.new(listed: ListedCopy) -> LetterRow {
  desk.Heading { id, author, subject, .. } = listed.heading
  LetterRow {
    id: "{id}/{listed.at.position}",
    subject,
    author: author.name,
    email: author.email,
    listed,
  }
}

view RowLetters(copies: [ListedCopy]) {
  live columns = [
    data_table.column("subject", "Letter"),
    data_table.column("author", "From", also_shows: ["email"]),
  ]
  live table = data_table.table(copies.map(it => LetterRow(it)), row => row.id, @columns)

  <details>
    <summary>"Who sent {if copies.size == 1 { "it" } else { "them" }}"</summary>
    <DataTable table={@table} label="Copies in this row">
      view cell(row, field) {
        if field == "subject" {
          <ParagraphLink at={row.listed.at} subject={row.subject}/>
        } else {
          <AuthorLabel author={row.listed.heading.author}/>
        }
      }
    </DataTable>
  </details>
}
