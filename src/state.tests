// These tests break each rule on purpose. The mutations never do, so nothing else would notice if a
// rule were weakened or removed.
import time
import ./records { PlanDetails }

fn harbor_plan(published_at: Moment? = none) -> Plan {
  last_day = time.Date { year: 2027, month: 4, day: 12 }
  details = PlanDetails { title: "Harbor", summary: "Homes.", documents: none, last_day }
  Plan { details, published_at }
}

fn town() -> State {
  var db = State {}
  db.plans.insert("harbor", harbor_plan())
  db
}

table role_of(user_id: Str) -> Role {
  "lead"    => :lead
  "planner" => :planner
  else      => :resident
}

// Returns the name of the rule that `user_id` would break by this edit, or "" if it's allowed.
fn broken_by(user_id: Str, before: State, make_edit: fn(edit State)) -> Text {
  var after = copy before
  var tx = saved_state.fake_tx(user_id, Moment.epoch(), role_of(user_id).rank())
  make_edit(edit after)
  saved_state.run_rules(before, after, edit tx)
  if tx.broken_rule is some(rule) { "{rule.text()}" } else { "" }
}

test "only planners can set someone else's name" {
  rule = "only planners can set someone else's name"
  expect broken_by(each("anouk", "planner"), town(), db => db.names.put("anouk", "A")) == ""
  expect broken_by("bram", town(), db => db.names.put("anouk", "A")) == rule
}

test "only a lead opens, edits or publishes a plan" {
  (rule, other) = ("only a lead opens, edits or publishes a plan", each("anouk", "planner"))
  expect broken_by("lead", town(), db => db.plans.put("mill", harbor_plan())) == ""
  expect broken_by(other, town(), db => db.plans.put("mill", harbor_plan())) == rule
  expect broken_by(other, town(), db => publish(edit db)) == rule
}

fn publish(edit db: State) { db.plans.put("harbor", harbor_plan(Moment.epoch())) }
