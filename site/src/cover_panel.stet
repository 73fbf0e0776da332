// The controls beside a paragraph or a row of its copies, by which a planner covers it.
import icons { Icon }
import widgets/combobox
import ../../share/coverage { Coverage }
import ../../share/suggestions { Topic }
import ../../src/responses { Choice }
import ./reading { PlannerLine }
import ./response_parts { OutcomeBadge, ResponseBody }
import ./response_search { response_finder }

const max_suggestions = 2

// `name` says what's being covered, as in "paragraph 2". `topics` has one for each of
// `all_responses`.
pub view CoverPanel(
  name: Str,
  text: Str,
  coverage: Coverage,
  all_responses: [Choice],
  topics: [Topic],
  is_published: Bool,
  on.link: Text,
  on.unlink: Text,
  on.set_needs_none: Bool,
  on.write,
  on.reuse,
) {
  live links = coverage.links()
  live suggested = suggestions.best_for(text, topics).filter_map(i => all_responses.get(i))

  <div class="cover">
    for choice in @links.filter_map(id => all_responses.first_where(it => it.id == id)) {
      <LinkedResponse
        choice={choice}
        is_published={is_published}
        on.unlink={await on.unlink(choice.id)}
      />
    }
    if coverage is :needs_none {
      <div class="row">
        <span class="with-icon muted"><Icon name={icons.check}/>"No response needed"</span>
        if not is_published {
          <button class="ghost small" on.click={await on.set_needs_none(false)}>"Undo"</button>
        }
      </div>
    } else if not is_published {
      for rank, choice in @suggested if rank < max_suggestions and not @links.has(choice.id) {
        <button class="plain suggestion" on.click={await on.link(choice.id)}>
          <Icon name={icons.lightbulb}/>
          <span>"Link “" <PlannerLine text={choice.response.title}/> "”"</span>
        </button>
      }
      <Linker
        name={name}
        coverage={coverage}
        unlinked={all_responses.filter(it => not @links.has(it.id))}
        on.link={await on.link(value)}
        on.set_needs_none={await on.set_needs_none(value)}
        on.write={on.write()}
        on.reuse={on.reuse()}
      />
    }
  </div>
}

view LinkedResponse(choice: Choice, is_published: Bool, on.unlink) {
  <div class="linked">
    <details>
      <summary>
        <span>
          <b><PlannerLine text={choice.response.title}/></b>" "
          <OutcomeBadge outcome={choice.response.outcome}/>
        </span>
      </summary>
      <div class="stack"><ResponseBody response={choice.response}/></div>
    </details>
    if not is_published {
      <button
        class="ghost icon small"
        aria-label="Unlink {choice.response.title}"
        on.click={await on.unlink()}
      >
        <Icon name={icons.x}/>
      </button>
    }
  </div>
}

view Linker(
  name: Str,
  coverage: Coverage,
  unlinked: [Choice],
  on.link: Text,
  on.set_needs_none: Bool,
  on.write,
  on.reuse,
) {
  var search = ""
  live finder = response_finder(unlinked, it => it.response, :linking)
  live found = @finder.find(@search)

  <div class="row linker">
    <combobox.Combobox
      aria-label="Link a response to {name}"
      placeholder="Link a response…"
      text={@search}
      options={@found}
      mode={:auto_highlight}
      on.input={@search = value}
      on.pick={
        @search = ""
        on.link(value.id)
      }
    >
      view row(choice) { <PlannerLine text={choice.response.title}/> }
    </combobox.Combobox>
    <button class="ghost small" on.click={on.write()}>
      <Icon name={icons.plus}/>"New response"
    </button>
    <button class="ghost small" on.click={on.reuse()}>
      <Icon name={icons.history}/>"Reuse a response"
    </button>
    if coverage is :uncovered {
      <button class="ghost small" on.click={await on.set_needs_none(true)}>
        <Icon name={icons.check}/>
        "Needs none"
      </button>
    }
  </div>
}
