import ./records { PlanDetails }

fn phase_at(now: Str, last_day: Str, published_at: Moment? = none) -> Phase {
  details = PlanDetails {
    title: "Harbor",
    summary: "Homes.",
    documents: none,
    last_day: time.Date.parse(last_day) else never,
  }

  phase_of(Plan { details, published_at }, time.parse(now) else never)
}

test "the last day ends at midnight in the Netherlands, in winter and in summer" {
  expect phase_at("2027-03-10T22:59:59Z", "2027-03-10") == :open
  expect phase_at("2027-03-10T23:00:00Z", "2027-03-10") == :answering
  expect phase_at("2027-07-10T21:59:59Z", "2027-07-10") == :open
  expect phase_at("2027-07-10T22:00:00Z", "2027-07-10") == :answering
}

test "publishing ends the time for letters, even before the last day" {
  expect phase_at("2027-03-01T12:00:00Z", "2027-03-10", Moment.epoch()) == :published
}
