// The plans that the town consults on. Anyone may read them.
import server/backend { Now }
import ./phases { Phase }
import ./records { Plan, PlanDetails }
import ./state { State }

pub data ShownPlan { key id: Text, details: PlanDetails, phase: Phase, published_at: Moment? }

// Gives the newest plans first.
export query list(db: State, now: Now) -> List<ShownPlan> by anyone {
  db.plans.all().reversed().map(row => shown(row.key(), row.value(), now))
}

fn shown(id: Str, plan: Plan, now: Moment) -> ShownPlan {
  Plan { details, published_at } = plan
  ShownPlan { id, details, phase: phases.phase_of(plan, now), published_at }
}
