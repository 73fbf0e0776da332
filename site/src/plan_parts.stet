// How a plan's progress is shown, wherever the plan is.
import icons { Icon }
import locale
import ../../src/phases { Phase }
import ../../src/plans { ShownPlan }

pub view PhaseBadge(phase: Phase) {
  match phase {
    :open => <span class="badge primary">"Open for letters"</span>
    :answering => <span class="badge warning">"Being answered"</span>
    :published => <span class="badge success">"Answers published"</span>
  }
}

pub view PlanDate(plan: ShownPlan) {
  <span class="with-icon muted plan-date">
    <Icon name={icons.calendar}/>
    if plan.published_at is some(moment) {
      "Published on {town_date(moment)}"
    } else if plan.phase is :open {
      "Write by {locale.date(plan.details.last_day, :long)}"
    } else {
      "Letters closed on {locale.date(plan.details.last_day, :long)}"
    }
  </span>
}

// Last days go by the town's clock, so other dates do too, even for a reader who is abroad.
pub fn town_date(moment: Moment) -> Text { locale.moment_date(moment, :long, "Europe/Amsterdam") }
