// How far a plan's consultation has got.
import time
import tzdata
import ./records { Plan }

pub type Phase = open | answering | published

pub fn phase_of(plan: Plan, now: Moment) -> Phase {
  if plan.published_at is not none { return :published }
  if today(now) <= plan.details.last_day { :open } else { :answering }
}

// The date in the town, wherever the server or the reader is.
pub fn today(now: Moment) -> time.Date {
  zone = tzdata.load("Europe/Amsterdam") else panic("that zone is built in")
  zone.to_local(now).date
}
