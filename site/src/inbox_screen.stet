// The list of a plan's letters, for planners.
import fields
import extra/data_table { DataTable, Query }
import ../../src/desk { ListedLetter }
import ../../src/excerpts { Author, Heading }
import ./desk_layout { DeskLayout }
import ./letter_parts { AuthorLabel, UncoveredBadge }
import ./plan_parts { town_date }
import ./reading { ResidentLine }

data LetterRow {
  id: Text,
  author: Text,
  email: Text,
  is_disabled: Bool,
  subject: Text,
  sent_at: Moment,
  paragraphs: Int,
  uncovered: Int,
}

LetterRow is fields.Fields

fn LetterRow.new(listed: ListedLetter) -> LetterRow {
  Heading { id, author, subject, sent_at } = listed.heading
  LetterRow {
    id,
    author: author.name,
    email: author.email,
    is_disabled: author.is_disabled,
    subject,
    sent_at,
    paragraphs: listed.paragraphs,
    uncovered: listed.uncovered,
  }
}

// The search, the order and the page are in the address, so Back from a letter returns to them.
view InboxScreen(
  plan_id: Text,
  edit search: Text = "",
  edit filter: Text = "",
  edit sort: Text = "",
  edit page: Int = 1,
  edit page_size: Int = 25,
) at "/desk/{plan_id}/letters" in DeskLayout {
  live listed = await Server.desk.letters(plan_id)
  live columns = [
    data_table.column("subject", "Subject"),
    data_table.column("author", "From", also_shows: ["email"]),
    data_table.column("sent_at", "Received", searchable: false),
    data_table.column("paragraphs", "Paragraphs", numeric: true, searchable: false),
    data_table.column("uncovered", "Still to do", searchable: false),
  ]
  live query = Query {
    search: @search,
    filter: @filter,
    sort: @sort,
    page: @page,
    page_size: @page_size,
  }

  live table = data_table.table(
    @listed.map(it => LetterRow(it)),
    row => row.id,
    @columns,
    @query,
    on.query: (@search, @filter, @sort, @page, @page_size) = value.parts(),
  )

  <DataTable table={@table} label="Letters" empty="No letters have arrived yet.">
    view cell(row, field) {
      match field {
        "subject" => <a class="row-link" href="/desk/{plan_id}/letters/{row.id}">
          <ResidentLine text={row.subject}/>
        </a>
        "author" => <AuthorLabel
          author={Author { name: row.author, email: row.email, is_disabled: row.is_disabled }}
        />
        "sent_at" => "{town_date(row.sent_at)}"
        "uncovered" => <UncoveredBadge count={row.uncovered}/>
        else => "{@table.cell_text(row, field)}"
      }
    }
  </DataTable>
}
