// Where a planner goes through one letter, a paragraph at a time.
import ../../src/desk
import ./desk_layout { DeskLayout }
import ./inbox_screens { UncoveredBadge }
import ./layout { BackLink }
import ./plan_parts { town_date }

view WorkbenchScreen(
  plan_id: Text,
  letter_id: Text,
) at "/desk/{plan_id}/letters/{letter_id}" in DeskLayout {
  live letter = await Server.desk.letter(plan_id, letter_id)

  <title>{@letter.heading.subject}</title>
  <div class="row"><BackLink href="/desk/{plan_id}/letters" label="All letters"/></div>
  <div class="row letter-heading">
    <hgroup>
      <h2>{@letter.heading.subject}</h2>
      <p>"From {@letter.heading.author}, {town_date(@letter.heading.sent_at)}"</p>
    </hgroup>
    <span class="end">
      <UncoveredBadge count={@letter.paragraphs.count(it => it.coverage is :uncovered)}/>
    </span>
  </div>
  <ol class="workbench">
    for paragraph in @letter.paragraphs key paragraph.at.position {
      number = paragraph.at.position + 1
      <li id="paragraph-{number}" tabindex="-1" class.uncovered={paragraph.coverage is :uncovered}>
        <span class="muted">{number}</span>
        <p class="words">{paragraph.text}</p>
      </li>
    }
  </ol>
}
