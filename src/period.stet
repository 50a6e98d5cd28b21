// The dates that a report or a list is asked for, by `from` and `to`.
import error
import time { Date }

const default_period_days = 30
const max_points = 366

// From the end of one day to the end of another, or to now if that's today.
pub data Period { from: Date, to: Date }

pub fn Period.new(from: Date?, to: Date?, today: Date) -> Period {
  last = to else today
  if last > today {
    fail error.bad_request("to can't be after today", code: "bad_period")
  }

  first = from
    else last.plus_days(-default_period_days)
    else fail error.bad_request("to is too early", code: "bad_period")
  check_order(first, last)
  Period { from: first, to: last }
}

pub fn check_order(from: Date, to: Date) {
  if from > to {
    fail error.bad_request("from can't be after to", code: "bad_period")
  }
}

pub type Step = Int where 1 <= it <= 366

// Both ends are included, so the last step may be shorter.
pub fn Period.dates(self, step_days: Step) -> List<Date> {
  if time.days_between(@from, @to).ceil_div(step_days) >= max_points {
    fail error.bad_request("that's over 366 points, so raise step_days", code: "too_many_points")
  }

  var dates = List<Date>()
  for day in @from.day_number()..@to.day_number() by step_days {
    dates.push(Date.from_day_number(day))
  }

  dates.push(@to)
  dates
}
