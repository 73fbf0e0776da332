// A plan's letters, and how other screens refer to them.
import fields
import icons { Icon }
import extra/data_table { DataTable, Query }
import ../../src/desk { ListedLetter }
import ../../src/excerpts { Author, Heading }
import ../../src/places { ParagraphId }
import ./desk_layout { DeskLayout }
import ./plan_parts { town_date }
import ./reading { Typed, Words }

data LetterRow {
  id: Text,
  author: Text,
  email: Text,
  is_disabled: Bool,
  subject: Text,
  sent_at: Moment,
  paragraphs: Int,
  uncovered: Int,
}

LetterRow is fields.Fields

fn LetterRow.new(listed: ListedLetter) -> LetterRow {
  Heading { id, author, subject, sent_at } = listed.heading
  LetterRow {
    id,
    author: author.name,
    email: author.email,
    is_disabled: author.is_disabled,
    subject,
    sent_at,
    paragraphs: listed.paragraphs,
    uncovered: listed.uncovered,
  }
}

// The search, the order and the page are in the address, so Back from a letter returns to them.
view InboxScreen(
  plan_id: Text,
  edit search: Text = "",
  edit filter: Text = "",
  edit sort: Text = "",
  edit page: Int = 1,
  edit page_size: Int = 25,
) at "/desk/{plan_id}/letters" in DeskLayout {
  live listed = await Server.desk.letters(plan_id)
  live columns = [
    data_table.column("subject", "Subject"),
    data_table.column("author", "From", also_shows: ["email"]),
    data_table.column("sent_at", "Received", searchable: false),
    data_table.column("paragraphs", "Paragraphs", numeric: true, searchable: false),
    data_table.column("uncovered", "Still to do", searchable: false),
  ]
  live query = Query {
    search: @search,
    filter: @filter,
    sort: @sort,
    page: @page,
    page_size: @page_size,
  }

  live table = data_table.table(
    @listed.map(it => LetterRow(it)),
    row => row.id,
    @columns,
    @query,
    on.query: (@search, @filter, @sort, @page, @page_size) = value.parts(),
  )

  <DataTable table={@table} label="Letters" empty="No letters have arrived yet.">
    view cell(row, field) {
      match field {
        "subject" => <a class="row-link" href="/desk/{plan_id}/letters/{row.id}">
          <Typed text={row.subject}/>
        </a>
        "author" => <AuthorLabel
          author={Author { name: row.author, email: row.email, is_disabled: row.is_disabled }}
        />
        "sent_at" => "{town_date(row.sent_at)}"
        "uncovered" => <UncoveredBadge count={row.uncovered}/>
        else => "{@table.cell_text(row, field)}"
      }
    }
  </DataTable>
}

// Anyone can put an address in their name, so the real one is set apart.
pub view AuthorLabel(author: Author) {
  <span class="author">
    <span><Typed text={author.name}/></span>" "<span class="author-email">{author.email}</span>
    if author.is_disabled { " "<span class="badge danger">"Disabled"</span> }
  </span>
}

pub view UncoveredBadge(count: Int) {
  if count == 0 {
    <span class="badge success">"All covered"</span>
  } else {
    <span class="badge warning">"{count} uncovered"</span>
  }
}

pub view ExcerptList(excerpts: desk.Excerpts) {
  <ul class="list excerpts">
    for excerpt in excerpts.oldest key "{excerpt.heading.id}/{excerpt.paragraph.at.position}" {
      <li>
        <div>
          <Words class="prose" text={excerpt.paragraph.text}/>
          <ParagraphSource at={excerpt.paragraph.at} heading={excerpt.heading}/>
        </div>
      </li>
    }
  </ul>
  if excerpts.total > excerpts.oldest.size {
    <p class="muted">"These are the oldest {excerpts.oldest.size} of {excerpts.total}."</p>
  }
}

// Leads to a paragraph in its letter, and says who wrote it.
pub view ParagraphSource(at: ParagraphId, heading: Heading) {
  <a href="/desk/{at.plan_id}/letters/{at.letter_id}#paragraph-{at.position + 1}">
    "“" <Typed text={heading.subject}/> "”, paragraph {at.position + 1}"
  </a>
  <small>"From " <AuthorLabel author={heading.author}/></small>
}

pub fn copies_text(count: Int) -> Text { count.with_noun("copy", "copies") }

// Leads to a paragraph's copies, if it has any but itself. `count` is none if they weren't counted.
pub view CopiesLink(at: ParagraphId, count: Size?) {
  if count != 1 {
    <a
      class="with-icon copies-link"
      href="/desk/{at.plan_id}/copies/{at.letter_id}/{at.position + 1}"
    >
      <Icon name={icons.files}/>
      if count is some(known) { {copies_text(known)} } else { "Look for copies" }
    </a>
  }
}
