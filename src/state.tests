// These tests break each rule on purpose. The mutations never do, so nothing else would notice if a
// rule were weakened or removed.
import time
import ../share/coverage { Coverage }
import ./records { PlanDetails, Response, Words }

fn harbor_plan(published_at: Moment? = none) -> Plan {
  last_day = time.Date { year: 2027, month: 4, day: 12 }
  details = PlanDetails { title: "Harbor", summary: "Homes.", documents: none, last_day }
  Plan { details, published_at }
}

const tower = SavedResponse {
  response: Response { title: "Tower", text: "It stays.", outcome: :plan_stays },
  editor_id: "planner",
}

// Anouk has sent a letter of one paragraph, and there's one response.
fn town() -> State {
  var db = State {}
  db.plans.insert("harbor", harbor_plan())
  add_letter(edit db, "a", "anouk")
  db.responses.insert(("harbor", "tower"), tower)
  db
}

fn add_letter(edit db: State, id: Str, author_id: Str, text: Str = "Too tall.") {
  db.letters.put(("harbor", id), Private(author_id, Letter {
    subject: "No",
    sent_at: Moment.epoch(),
  }))

  db.paragraphs.put(("harbor", id, 0), Paragraph { words: Private(author_id, Words(text)) })
}

fn withdraw(edit db: State) {
  db.letters.remove(("harbor", "a"))
  db.paragraphs.remove(("harbor", "a", 0))
}

fn cover(edit db: State, with_coverage: Coverage, letter_id: Str = "a") {
  _ = db.paragraphs.update(("harbor", letter_id, 0), paragraph => {
    paragraph.coverage = with_coverage
  })
}

fn answered_town() -> State {
  var db = town()
  cover(edit db, :linked(["tower"]))
  db
}

table role_of(user_id: Str) -> Role {
  "lead"    => :lead
  "planner" => :planner
  else      => :resident
}

// Returns the name of the rule that `user_id` would break by this edit, or "" if it's allowed.
fn broken_by(user_id: Str, before: State, make_edit: fn(edit State)) -> Text {
  var after = copy before
  var tx = saved_state.fake_tx(user_id, Moment.epoch(), role_of(user_id).rank())
  make_edit(edit after)
  saved_state.run_rules(before, after, edit tx)
  if tx.broken_rule is some(rule) { "{rule.text()}" } else { "" }
}

test "only planners can set someone else's name" {
  rule = "only planners can set someone else's name"
  expect broken_by(each("anouk", "planner"), town(), db => db.names.put("anouk", "A")) == ""
  expect broken_by("bram", town(), db => db.names.put("anouk", "A")) == rule
}

test "only a lead opens, edits or publishes a plan" {
  (rule, other) = ("only a lead opens, edits or publishes a plan", each("anouk", "planner"))
  expect broken_by("lead", town(), db => db.plans.put("mill", harbor_plan())) == ""
  expect broken_by(other, town(), db => db.plans.put("mill", harbor_plan())) == rule
  expect broken_by(other, town(), db => publish(edit db)) == rule
}

fn publish(edit db: State) { db.plans.put("harbor", harbor_plan(Moment.epoch())) }

test "only its author sends or withdraws a letter, and nobody rewords it" {
  rule = "only its author sends or withdraws a letter, and nobody rewords it"
  other = each("bram", "lead")
  expect broken_by("anouk", town(), db => add_letter(edit db, "b", "anouk")) == ""
  expect broken_by("anouk", town(), db => withdraw(edit db)) == ""
  expect broken_by(other, town(), db => add_letter(edit db, "b", "anouk")) == rule
  expect broken_by(other, town(), db => add_letter(edit db, "a", other)) == rule
  expect broken_by(other, town(), db => withdraw(edit db)) == rule
  expect broken_by(other, town(), db => db.paragraphs.remove(("harbor", "a", 0))) == rule
  expect broken_by(each("anouk", "lead"), town(), db => add_letter(edit db, "a", "anouk", "Fine."))
    == rule
}

fn town_after_last_day() -> State {
  var db = town()
  _ = db.plans.update("harbor", plan => {
    plan.details.last_day = time.Date { year: 1969, month: 12, day: 31 }
  })

  db
}

test "a letter is only taken while its plan is open" {
  expect broken_by("bram", town_after_last_day(), db => add_letter(edit db, "b", "bram"))
    == "a letter is only taken while its plan is open"
}

test "not even its author can add a paragraph to a sent letter, or drop one from it" {
  rule = "a sent letter never gains or loses a paragraph"
  var before = each(town(), town_after_last_day())
  second: ParagraphKey = ("harbor", "a", 1)
  postscript = Paragraph { words: Private("anouk", Words("PS.")) }
  expect broken_by("anouk", before, db => db.paragraphs.put(second, postscript)) == rule

  before.paragraphs.put(second, postscript)
  expect broken_by("anouk", before, db => db.paragraphs.remove(("harbor", "a", each(0, 1)))) == rule
  expect "" == broken_by("anouk", before, db => {
    withdraw(edit db)
    db.paragraphs.remove(second)
  })
}

test "a letter and its paragraphs come and go together" {
  stray = Paragraph { words: Private("bram", Words("Me too.")) }
  expect broken_by("bram", town(), db => db.paragraphs.put(("harbor", "a", 1), stray))
    == "a sent letter never gains or loses a paragraph"
  expect broken_by("bram", town(), db => db.paragraphs.put(("harbor", "b", 1), stray))
    == "a paragraph is part of a letter by its author"
  expect broken_by("anouk", town(), db => db.letters.remove(("harbor", "a")))
    == "a withdrawn letter leaves no paragraphs"
}

test "only planners answer letters" {
  rule = "only planners answer letters"
  expect broken_by("planner", town(), db => db.responses.put(("harbor", "new"), tower)) == ""
  expect broken_by("anouk", town(), db => db.responses.put(("harbor", "new"), tower)) == rule
  expect broken_by("anouk", town(), db => db.responses.remove(("harbor", "tower"))) == rule
  expect broken_by("planner", town(), db => cover(edit db, :needs_none)) == ""
  expect broken_by("anouk", town(), db => cover(edit db, :needs_none)) == rule
  expect broken_by("anouk", answered_town(), db => cover(edit db, :uncovered)) == rule
  expect rule == broken_by("bram", town(), db => {
    add_letter(edit db, "b", "bram")
    cover(edit db, :needs_none, "b")
  })
}

test "each edit of a response raises its revision" {
  rule = "each edit of a response raises its revision"
  revision = each(0, 1, 2)
  edited = SavedResponse { ..tower, response: Response { ..tower.response, text: "No." }, revision }
  expect broken_by("planner", town(), db => db.responses.put(("harbor", "tower"), edited))
    == if revision == 2 { "" } else { rule }
}

test "a paragraph counts the times that it's uncovered" {
  rule = "a paragraph counts the times that it's uncovered"
  (was_covered, is_covered, times) = (each(false, true), each(false, true), each(-1, 0, 1))
  broken = broken_by("planner", if was_covered { answered_town() } else { town() }, db => {
    cover(edit db, if is_covered { :needs_none } else { :uncovered })
    _ = db.paragraphs.update(("harbor", "a", 0), paragraph => { paragraph.times_uncovered = times })
  })

  right_count = if was_covered and not is_covered { 1 } else { 0 }
  expect broken == if times == right_count { "" } else { rule }
}

test "a link never leads nowhere" {
  var before = answered_town()
  before.responses.insert(("mill", "sails"), tower)
  expect broken_by("planner", before, db => cover(edit db, :linked(["tower", "sails"])))
    == "a link leads to a response in the same plan"
  expect broken_by("planner", before, db => db.responses.remove(("harbor", "tower")))
    == "a response that's linked isn't deleted"
}

test "nothing is published while a paragraph is uncovered" {
  expect broken_by("lead", answered_town(), db => publish(edit db)) == ""
  expect broken_by("lead", town(), db => publish(edit db))
    == "nothing is published while a paragraph is uncovered"
}

test "what's published never changes" {
  rule = "what's published never changes"
  var before = answered_town()
  publish(edit before)
  expect broken_by("lead", before, db => db.plans.put("harbor", harbor_plan())) == rule
  expect broken_by("lead", before, db => cover(edit db, each(:uncovered, :needs_none))) == rule
  expect broken_by("lead", before, db => db.responses.put(("harbor", "new"), tower)) == rule
  expect broken_by("anouk", before, db => withdraw(edit db)) == rule
}
