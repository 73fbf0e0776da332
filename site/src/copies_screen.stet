// Where a planner covers all the copies of one text, a row at a time.
import widgets/toasts
import ../../share/suggestions { Topic }
import ../../src/copy_rows { CopiedText, CopyRow, Counts, ListedCopy, ShownRow, Step }
import ../../src/places { ParagraphId }
import ../../src/plans
import ../../src/responses { Choice }
import ./cover_panel { CoverPanel }
import ./desk_layout { DeskLayout }
import ./layout { BackLink }
import ./letter_parts { ParagraphSource, copies_text }
import ./paged_list { PagedList }
import ./reading { ResidentParagraph }
import ./response_forms { NewResponseDialog }
import ./reuse_dialog { ReuseDialog }

// The address names one of the copies, since it mustn't have anything of their words.
view CopiesScreen(
  plan_id: Text,
  letter_id: Text,
  number: Size,
) at "/desk/{plan_id}/copies/{letter_id}/{number}" in DeskLayout {
  live plan = await Server.plans.one(plan_id)
  live all_responses = await Server.responses.choices(plan_id)
  live named =
    await Server.copy_rows.words_at(ParagraphId { plan_id, letter_id, position: number - 1 })

  // This keeps its first value, so the screen goes on if that copy is withdrawn.
  var opened = @named

  <title>"Copies of a paragraph about {@plan.details.title}"</title>
  <div class="row"><BackLink href="/desk/{plan_id}/uncovered" label="All that's uncovered"/></div>
  if @opened is some(words) {
    <Copies
      plan_id={plan_id}
      words={words}
      all_responses={@all_responses}
      is_published={@plan.phase is :published}
    />
  } else {
    <p class="empty">"That paragraph can't be found. Its letter may have been withdrawn."</p>
  }
}

view Copies(plan_id: Text, words: Text, all_responses: [Choice], is_published: Bool) {
  live found = Server.copy_rows.list(plan_id, words)
  live topics = all_responses.map(it => Topic(it.response.title, it.response.text))

  // The row as it was when its dialog opened. The dialog isn't in the row, which a colleague's work
  // may take away.
  var writing_for: ShownRow? = none
  var reusing_for: ShownRow? = none

  fn as_shown(row: CopyRow) -> ShownRow {
    ShownRow { plan_id, text: words, coverage: row.coverage, copies: row.copies.map(it => it.at) }
  }

  if @found is some(copied) {
    if copied.rows.is_empty() {
      <p class="empty">"Every copy of this text has been withdrawn."</p>
    } else {
      <h2>"{copies_text(copied.rows.sum(row => row.copies.size))} of this text"</h2>
      <ResidentParagraph class="prose" text={copied.text}/>
      <ul class="copy-rows">
        for row in copied.rows key row.coverage.row_key() {
          <RowOfCopies
            row={row}
            copied={copied}
            all_responses={all_responses}
            topics={@topics}
            is_published={is_published}
            on.step={tell(await Server.copy_rows.cover(as_shown(row), value))}
            on.write={@writing_for = as_shown(row)}
            on.reuse={@reusing_for = as_shown(row)}
          />
        }
      </ul>
    }
  }
  if @writing_for is some(shown) and not is_published {
    <NewResponseDialog
      name="response to these copies"
      on.save={tell(await Server.copy_rows.link_to_new(shown, value))}
      on.close={@writing_for = none}
    >
      <blockquote><ResidentParagraph text={words}/></blockquote>
      <p class="muted">"It will be linked to {copies_text(shown.copies.size)}."</p>
    </NewResponseDialog>
  }
  if @reusing_for is some(shown) and not is_published {
    <ReuseDialog
      plan_id={plan_id}
      on.choose={tell(await Server.copy_rows.link_to_reused(shown, value))}
      on.close={@reusing_for = none}
    >
      <blockquote><ResidentParagraph text={words}/></blockquote>
      <p class="muted">"It will be linked to {copies_text(shown.copies.size)}."</p>
    </ReuseDialog>
  }
}

fn tell(counts: Counts) {
  figures = "{copies_text(counts.changed)} changed, {counts.left_out.with_commas()} left out."
  if counts.left_out == 0 { return toasts.show(figures, kind: :success) }

  // The planner expected something else, so this stays until it's dismissed.
  toasts.show(
    "{figures} A copy is left out if it was withdrawn, or is now covered otherwise.",
    kind: :warning,
    duration: 0s,
  )
}

view RowOfCopies(
  row: CopyRow,
  copied: CopiedText,
  all_responses: [Choice],
  topics: [Topic],
  is_published: Bool,
  on.step: Step,
  on.write,
  on.reuse,
) {
  live title = row_title(row, all_responses)

  <li class.uncovered={row.coverage is :uncovered}>
    <h3>{@title}</h3>
    <div class="stack row-controls">
      <CoverPanel
        name="the {@title}"
        text={copied.text}
        coverage={row.coverage}
        all_responses={all_responses}
        topics={topics}
        is_published={is_published}
        on.link={await on.step(:link(value))}
        on.unlink={await on.step(:unlink(value))}
        on.set_needs_none={await on.step(:set_needs_none(value))}
        on.write={on.write()}
        on.reuse={on.reuse()}
      />
      if row.coverage is :uncovered and not is_published {
        for other in copied.rows key other.coverage.row_key() {
          if other.coverage is :uncovered { continue }
          <button class="small cover-like" on.click={await on.step(:cover_like(other.coverage))}>
            "Cover like the {row_title(other, all_responses)}"
          </button>
        }
      }
    </div>
    <RowLetters row_title={@title} copies={row.copies}/>
  </li>
}

fn row_title(row: CopyRow, all_responses: [Choice]) -> Text {
  count = row.copies.size.with_commas()
  match row.coverage {
    :uncovered => "{count} uncovered"
    :needs_none => "{count} needing none"
    :linked(ids) => "{count} linked to {titles(ids, all_responses)}"
  }
}

fn titles(ids: [Text], all_responses: [Choice]) -> Text {
  ids
    .filter_map(id => all_responses.first_where(it => it.id == id))
    .map(it => Text("“{reading.planner_line(it.response.title)}”"))
    .join(", ")
}

view RowLetters(row_title: Str, copies: [ListedCopy]) {
  var page = 1

  <div class="stack row-letters">
    <PagedList
      items={copies}
      per_page={5}
      chosen_page={edit @page}
      label="Pages of the {row_title}"
    >
      view list(shown) {
        <ul class="list">
          for listed in shown key listed.at {
            <li><div><ParagraphSource at={listed.at} heading={listed.heading}/></div></li>
          }
        </ul>
      }
    </PagedList>
  </div>
}
