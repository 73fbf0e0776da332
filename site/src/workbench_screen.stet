// Where a planner goes through one letter, a paragraph at a time.
import widgets/dialog
import ../../share/suggestions { Topic }
import ../../src/covering { AskedAbout }
import ../../src/desk
import ../../src/excerpts { DeskParagraph }
import ../../src/plans
import ../../src/responses { Choice }
import ./cover_panel { CoverPanel }
import ./desk_layout { DeskLayout }
import ./layout { BackLink }
import ./letter_parts { AuthorLabel, CopiesLink, UncoveredBadge }
import ./plan_parts { town_date }
import ./reading { ResidentLine, ResidentParagraph }
import ./response_forms { NewResponseDialog }
import ./reuse_dialog { ReuseDialog }

view WorkbenchScreen(
  plan_id: Text,
  letter_id: Text,
) at "/desk/{plan_id}/letters/{letter_id}" in DeskLayout {
  live letter = await Server.desk.letter(plan_id, letter_id)
  live plan = await Server.plans.one(plan_id)
  live all_responses = await Server.responses.choices(plan_id)
  live topics = @all_responses.map(it => Topic(it.response.title, it.response.text))
  live uncovered = @letter.paragraphs.count(it => it.coverage is :uncovered)

  // The screen follows colleagues' work behind the question, so this keeps what it was about.
  action mark_rest() {
    skip if running

    asked = @letter.paragraphs
      .filter(it => it.coverage is :uncovered)
      .map(it => AskedAbout { position: it.at.position, times_uncovered: it.times_uncovered })
    question = "Mark {asked.size.with_noun("paragraph", "paragraphs")} as needing none?"
    detail = "The author will read that no response is needed. Each mark can be undone until the answers are published."
    if await dialog.confirm(question, detail, accept: "Mark as needing none") {
      await Server.covering.mark_rest(plan_id, letter_id, asked)
    }
  }

  <title>"A letter about {@plan.details.title}"</title>
  <div class="row"><BackLink href="/desk/{plan_id}/letters" label="All letters"/></div>
  <div class="row letter-heading">
    <hgroup>
      <h2><ResidentLine text={@letter.heading.subject}/></h2>
      <p>
        "From "
        <AuthorLabel author={@letter.heading.author}/>
        ", {town_date(@letter.heading.sent_at)}"
      </p>
    </hgroup>
    <div class="row end">
      <UncoveredBadge count={@uncovered}/>
      if @uncovered > 0 {
        <button class="small" on.click={mark_rest()}>"Mark the rest as needing none"</button>
      }
    </div>
  </div>
  <ol class="workbench">
    for paragraph in @letter.paragraphs key paragraph.at.position {
      number = paragraph.at.position + 1
      <li id="paragraph-{number}" tabindex="-1" class.uncovered={paragraph.coverage is :uncovered}>
        <span class="muted">{number}</span>
        <div>
          <ResidentParagraph text={paragraph.text}/>
          <div class="row paragraph-notes">
            if paragraph.coverage is :uncovered { <span class="badge warning">"Uncovered"</span> }
            <CopiesLink
              at={paragraph.at}
              count={@letter.copies.map(it => it[paragraph.at.position])}
            />
          </div>
        </div>
        <ParagraphPanel
          paragraph={paragraph}
          all_responses={@all_responses}
          topics={@topics}
          is_published={@plan.phase is :published}
        />
      </li>
    }
  </ol>
  if @letter.next_to_cover is some(next_id) {
    <div class="row">
      <a
        class="button end"
        class.primary={@uncovered == 0}
        href="/desk/{plan_id}/letters/{next_id}"
      >
        "Next letter to cover"
      </a>
    </div>
  }
}

view ParagraphPanel(
  paragraph: DeskParagraph,
  all_responses: [Choice],
  topics: [Topic],
  is_published: Bool,
) {
  var is_writing = false
  var is_reusing = false
  live name = "paragraph {paragraph.at.position + 1}"
  live takes_links = not is_published and paragraph.coverage is not :needs_none

  // A dialog goes when its button does, so that its link can't replace a colleague's mark unseen.
  task close_dialogs {
    restart on @takes_links

    @is_writing = false
    @is_reusing = false
  }

  <CoverPanel
    name={@name}
    text={paragraph.text}
    coverage={paragraph.coverage}
    all_responses={all_responses}
    topics={topics}
    is_published={is_published}
    on.link={await Server.covering.link(paragraph.at, value)}
    on.unlink={await Server.covering.unlink(paragraph.at, value)}
    on.set_needs_none={await Server.covering.set_needs_none(paragraph.at, value)}
    on.write={@is_writing = true}
    on.reuse={@is_reusing = true}
  />
  if @is_writing and @takes_links {
    <NewResponseDialog
      name="response to {@name}"
      on.save={await Server.covering.link_to_new(paragraph.at, value)}
      on.close={@is_writing = false}
    >
      <blockquote><ResidentParagraph text={paragraph.text}/></blockquote>
    </NewResponseDialog>
  }
  if @is_reusing and @takes_links {
    <ReuseDialog
      plan_id={paragraph.at.plan_id}
      on.choose={await Server.covering.link_to_reused(paragraph.at, value)}
      on.close={@is_reusing = false}
    >
      <blockquote><ResidentParagraph text={paragraph.text}/></blockquote>
    </ReuseDialog>
  }
}
