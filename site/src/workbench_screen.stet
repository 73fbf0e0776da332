// Where a planner goes through one letter, a paragraph at a time.
import ../../share/suggestions { Topic }
import ../../src/desk
import ../../src/plans
import ../../src/responses
import ./cover_panel { CoverPanel }
import ./desk_layout { DeskLayout }
import ./inbox_screens { AuthorLabel, UncoveredBadge }
import ./layout { BackLink }
import ./plan_parts { town_date }

view WorkbenchScreen(
  plan_id: Text,
  letter_id: Text,
) at "/desk/{plan_id}/letters/{letter_id}" in DeskLayout {
  live letter = await Server.desk.letter(plan_id, letter_id)
  live plan = await Server.plans.one(plan_id)
  live all_responses = await Server.responses.choices(plan_id)
  live topics = @all_responses.map(it => Topic(it.response.title, it.response.text))
  live uncovered = @letter.paragraphs.count(it => it.coverage is :uncovered)

  <title>"A letter about {@plan.details.title}"</title>
  <div class="row"><BackLink href="/desk/{plan_id}/letters" label="All letters"/></div>
  <div class="row letter-heading">
    <hgroup>
      <h2>{@letter.heading.subject}</h2>
      <p>
        "From "
        <AuthorLabel author={@letter.heading.author}/>
        ", {town_date(@letter.heading.sent_at)}"
      </p>
    </hgroup>
    <span class="end">
      <UncoveredBadge count={@uncovered}/>
    </span>
  </div>
  <ol class="workbench">
    for paragraph in @letter.paragraphs key paragraph.at.position {
      number = paragraph.at.position + 1
      <li id="paragraph-{number}" tabindex="-1" class.uncovered={paragraph.coverage is :uncovered}>
        <span class="muted">{number}</span>
        <div>
          <p class="words">{paragraph.text}</p>
          if paragraph.coverage is :uncovered { <span class="badge warning">"Uncovered"</span> }
        </div>
        <CoverPanel
          paragraph={paragraph}
          all_responses={@all_responses}
          topics={@topics}
          is_published={@plan.phase is :published}
        />
      </li>
    }
  </ol>
  if @letter.next_to_cover is some(next_id) {
    <div class="row">
      <a
        class="button end"
        class.primary={@uncovered == 0}
        href="/desk/{plan_id}/letters/{next_id}"
      >
        "Next letter to cover"
      </a>
    </div>
  }
}
