// The routes that show a hotelier how their scores have moved. Moderators may read them too.
import error
import format
import json { Json }
import time { Date }
import server/http { Request }
import server/verbs { Verbs }
import ./access { ReportReader }
import ./explanation { Explanation, Facts }
import ./score { Scores }
import ./standings { AsOf }
import ./stars { Aspect }
import ./state { database }

const default_period_days = 30
const max_points = 366

pub fn add_routes(edit router: http.Router<Text>) {
  router.read("GET /hotels/:id/trend", show_trend)
  router.read("GET /hotels/:id/breakdown", show_breakdown)
}

// From the end of one day to the end of another, or to now if that's today.
data Period { from: Date, to: Date }

fn Period.new(from: Date?, to: Date?, today: Date) -> Period {
  last = to else today
  if last > today {
    fail error.bad_request("to can't be after today", code: "bad_period")
  }

  first = from
    else last.plus_days(-default_period_days)
    else fail error.bad_request("to is too early", code: "bad_period")
  if first > last {
    fail error.bad_request("from can't be after to", code: "bad_period")
  }

  Period { from: first, to: last }
}

type Step = Int where 1 <= it <= 366

// Both ends are included, so the last step may be shorter.
fn Period.dates(self, step_days: Step) -> List<Date> {
  if time.days_between(@from, @to).ceil_div(step_days) >= max_points {
    fail error.bad_request("that's over 366 points, so raise step_days", code: "too_many_points")
  }

  var dates = List<Date>()
  for day in @from.day_number()..@to.day_number() by step_days {
    dates.push(Date.from_day_number(day))
  }

  dates.push(@to)
  dates
}

data WantedTrend is http.Query { from: Date?, to: Date?, step_days: Step = 1 }
data Point is Json { date: Date, ratings: Int, scores: Scores, town_average: Scores }
data Trend is Json { hotel: Text, points: List<Point> }

fn show_trend(reader: ReportReader, request: Request, wanted: WantedTrend) -> Trend {
  today = time.date(Clock.now())
  dates = Period(wanted.from, wanted.to, today).dates(wanted.step_days)
  database.read(request, state => {
    hotel = error.found(state.hotels.get(reader.hotel))
    points = dates.map(date => {
      at = AsOf(date, today)
      town_average = standings.town_average(state, hotel.town, at)
      Point {
        date,
        ratings: standings.rating_count(state.hotel_ledger, reader.hotel, at),
        scores: standings.hotel_scores(state, reader.hotel, town_average, at),
        town_average,
      }
    })

    Trend { hotel: reader.hotel, points }
  })
}

data WantedBreakdown is http.Query { from: Date?, to: Date?, aspect: Aspect = :overall }

// How many ratings were added, held and released in a period.
data Activity is Json { new: Int, held: Int, released: Int }

data Breakdown is Json {
  hotel: Text,
  aspect: Aspect,
  from: Date,
  to: Date,
  explanation: format.Flat<Explanation>,
  ratings: Activity,
}

fn show_breakdown(reader: ReportReader, request: Request, wanted: WantedBreakdown) -> Breakdown {
  today = time.date(Clock.now())
  Period { from, to } = Period(wanted.from, wanted.to, today)
  (start, end) = (AsOf(from, today), AsOf(to, today))
  database.read(request, state => {
    id = reader.hotel
    hotel = error.found(state.hotels.get(id))
    facts = Facts {
      start: standings.faded(state.hotel_ledger, id, start).net(),
      aged: standings.faded(state.hotel_ledger, id, AsOf { ..start, day: end.day }),
      end: standings.faded(state.hotel_ledger, id, end),
      town_start: standings.town_average(state, hotel.town, start),
      town_end: standings.town_average(state, hotel.town, end),
    }

    earlier = standings.unfaded(state.hotel_ledger, id, start)
    later = standings.unfaded(state.hotel_ledger, id, end)
    ratings = Activity {
      new: later.added.size - earlier.added.size,
      held: later.held.size - earlier.held.size,
      released: later.released.size - earlier.released.size,
    }

    explained = format.Flat(explanation.explain(facts, wanted.aspect))
    Breakdown { hotel: id, aspect: wanted.aspect, from, to, explanation: explained, ratings }
  })
}
