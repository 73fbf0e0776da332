// The controls beside a paragraph, by which a planner covers it.
import icons { Icon }
import text_search
import widgets/combobox
import ../../share/suggestions { Topic }
import ../../src/covering
import ../../src/desk { DeskParagraph }
import ../../src/responses { Choice }
import ./response_forms { NewResponseDialog }
import ./response_parts { OutcomeBadge, ResponseBody }

const max_suggestions = 2

// `topics` has one for each of `all_responses`.
pub view CoverPanel(
  paragraph: DeskParagraph,
  all_responses: [Choice],
  topics: [Topic],
  is_published: Bool,
) {
  live links = paragraph.coverage.links()
  live suggested =
    suggestions.best_for(paragraph.text, topics).filter_map(i => all_responses.get(i))

  <div class="cover">
    for choice in @links.filter_map(id => all_responses.first_where(it => it.id == id)) {
      <LinkedResponse at={paragraph.at} choice={choice} is_published={is_published}/>
    }
    if paragraph.coverage is :needs_none {
      <div class="row">
        <span class="with-icon muted"><Icon name={icons.check}/>"No response needed"</span>
        if not is_published {
          <button
            class="ghost small"
            on.click={await Server.covering.set_needs_none(paragraph.at, false)}
          >
            "Undo"
          </button>
        }
      </div>
    } else if not is_published {
      for rank, choice in @suggested if rank < max_suggestions and not @links.has(choice.id) {
        <button
          class="plain suggestion"
          on.click={await Server.covering.link(paragraph.at, choice.id)}
        >
          <Icon name={icons.lightbulb}/>
          "Link “{choice.response.title}”"
        </button>
      }
      <Linker paragraph={paragraph} unlinked={all_responses.filter(it => not @links.has(it.id))}/>
    }
  </div>
}

view LinkedResponse(at: covering.ParagraphId, choice: Choice, is_published: Bool) {
  <div class="linked">
    <details>
      <summary>
        <span>
          <b>{choice.response.title}</b>" "<OutcomeBadge outcome={choice.response.outcome}/>
        </span>
      </summary>
      <div class="stack"><ResponseBody response={choice.response}/></div>
    </details>
    if not is_published {
      <button
        class="ghost icon small"
        aria-label="Unlink {choice.response.title}"
        on.click={await Server.covering.unlink(at, choice.id)}
      >
        <Icon name={icons.x}/>
      </button>
    }
  </div>
}

view Linker(paragraph: DeskParagraph, unlinked: [Choice]) {
  var search = ""
  var is_writing = false
  live number = paragraph.at.position + 1
  live found = matching(unlinked, @search.trim())

  <div class="row linker">
    <combobox.Combobox
      aria-label="Link a response to paragraph {@number}"
      placeholder="Link a response…"
      text={@search}
      options={@found}
      mode={:auto_highlight}
      on.input={@search = value}
      on.pick={
        @search = ""
        Server.covering.link(paragraph.at, value.id)
      }
    >
      view row(choice) { {choice.response.title} }
    </combobox.Combobox>
    <button class="ghost small" on.click={@is_writing = true}>
      <Icon name={icons.plus}/>"New response"
    </button>
    if paragraph.coverage is :uncovered {
      <button
        class="ghost small"
        on.click={await Server.covering.set_needs_none(paragraph.at, true)}
      >
        <Icon name={icons.check}/>
        "Needs none"
      </button>
    }
  </div>
  if @is_writing {
    <NewResponseDialog
      name="response to paragraph {@number}"
      on.save={await Server.covering.link_to_new(paragraph.at, value)}
      on.close={@is_writing = false}
    >
      <blockquote class="words">{paragraph.text}</blockquote>
    </NewResponseDialog>
  }
}

// Enter picks the first, so a match in a title comes before one that's only in the text.
fn matching(choices: [Choice], search: Str) -> List<Choice> {
  // Every paragraph begins with an empty search, and going through all the text for each is slow.
  if search.is_empty() { return choices }

  choices
    .filter(it => text_search.contains("{it.response.title}\n{it.response.text}", search))
    .sorted_by(it => not text_search.contains(it.response.title, search))
}
