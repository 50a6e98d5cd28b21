// The routes that show a hotelier how their scores have moved. Moderators may read them too.
import error
import format
import json { Json }
import time { Date }
import server/http { Later, Request }
import server/verbs { Verbs }
import ./access { ReportReader }
import ./explanation { Backdrop, Explanation, Facts }
import ./formula { Sums }
import ./ledger { Moves }
import ./period { Period, Step }
import ./query
import ./rehold
import ./score { Scores }
import ./standings { AsOf, Standing }
import ./stars { Aspect }
import ./state { database, Hotel, State }
import ./tally { Part, Tally }
import ./weighing { Measure, Weighing, one_each }

pub fn add_routes(edit router: http.Router<Text>) {
  router.read("GET /hotels/:id/trend", show_trend)
  router.read("GET /hotels/:id/breakdown", show_breakdown)
}

data WantedTrend is http.Query { from: Date?, to: Date?, step_days: Step = 1 }
data Point is Json { date: Date, ratings: Int, scores: Scores, town_average: Scores }
data Trend is Json { hotel: Text, points: List<Point> }

fn show_trend(reader: ReportReader, request: Request, sent: Later<WantedTrend>) -> Trend {
  wanted = query.read_strictly(request, sent)
  today = time.date(Clock.now())
  dates = Period(wanted.from, wanted.to, today).dates(wanted.step_days)
  database.read(request, state => trend(state, reader, dates, today))
}

fn trend(state: State, reader: ReportReader, dates: [Date], today: Date) -> Trend {
  claim fails == (state.hotels.row(reader.hotel) is none)
  claim if succeeds {
    result.hotel == reader.hotel and result.points.size == dates.size
  }

  claim if succeeds and state.is_valid() and state.hotels.row(reader.hotel) is some(hotel) {
    every at, point in result.points {
      point.date == dates[at] and point.was_displayed(state, reader.hotel, hotel, today)
    }
  }

  hotel = error.found(state.hotels.get(reader.hotel))
  var standing = Standing(state, reader.hotel, hotel, today), points = List<Point>()
  for at, date in reverse dates {
    invariant points.size == dates.size - at
    invariant every done, point in points {
      point.date == dates[dates.size - 1 - done]
        and if state.is_valid() { point.was_displayed(state, reader.hotel, hotel, today) }
    }

    standing.rewind(state, AsOf(date, today))
    proof standing.has_sums_of(state, date, today)
    town_average = standing.town_average()
    scores = score.hotel_scores(standing.hotel.faded(standing.at.day), town_average)
    point = Point { date, ratings: standing.hotel.size(), scores, town_average }
    points.push(point)
  }

  Trend { hotel: reader.hotel, points: points.reversed() }
}

spec fn Point.was_displayed(self, state: State, id: Text, hotel: Hotel, today: Date) -> Bool {
  opaque
  spec town = hotel.town_for(@date, today)
  @ratings == state.sums_on(@date, today, :hotel, id, Weighing {}).size and every aspect: Aspect {
    @scores.get(aspect).units == displayed(state, id, hotel, @date, today, aspect)
      and @town_average.get(aspect).units
        == formula.town_average(state.faded_on(@date, today, :town, town), aspect)
  }
}

// A hotel's score in hundredths at the end of a date, or now if that's today.
spec fn displayed(
  state: State,
  id: Text,
  hotel: Hotel,
  date: Date,
  today: Date,
  aspect: Aspect,
) -> Int {
  formula.hotel_score(
    state.faded_on(date, today, :hotel, id),
    state.faded_on(date, today, :town, hotel.town_for(date, today)),
    aspect,
  )
}

// The town that a hotel was in on a date, and the sums of the other hotels' ratings there. Its own
// are all in the town that it's in now.
spec fn neighbours(state: State, id: Text, hotel: Hotel, date: Date, today: Date) -> (Text, Sums) {
  spec town = hotel.town_for(date, today)
  spec all = state.faded_on(date, today, :town, town)
  (town, if town == hotel.town { all.minus(state.faded_on(date, today, :hotel, id)) } else { all })
}

data WantedBreakdown is http.Query { from: Date?, to: Date?, aspect: Aspect = :overall }

// How many ratings were added, held and released in a period.
data Activity is Json { new: Int, held: Int, released: Int }

data Breakdown is Json {
  hotel: Text,
  aspect: Aspect,
  from: Date,
  to: Date,
  explanation: format.Flat<Explanation>,
  ratings: Activity,
}

fn show_breakdown(
  reader: ReportReader,
  request: Request,
  sent: Later<WantedBreakdown>,
) -> Breakdown {
  wanted = query.read_strictly(request, sent)
  today = time.date(Clock.now())
  period = Period(wanted.from, wanted.to, today)
  database.read(request, state => breakdown(state, reader, period, wanted.aspect, today))
}

fn breakdown(
  state: State,
  reader: ReportReader,
  period: Period,
  aspect: Aspect,
  today: Date,
) -> Breakdown {
  claim fails == (state.hotels.row(reader.hotel) is none)
  claim if succeeds {
    result.hotel == reader.hotel
      and result.aspect == aspect
      and result.from == period.from
      and result.to == period.to
  }

  claim if succeeds and state.is_valid() and state.hotels.row(reader.hotel) is some(hotel) {
    result.explanation.value.before.units
        == displayed(state, reader.hotel, hotel, period.from, today, aspect)
      and result.explanation.value.after.units
        == displayed(state, reader.hotel, hotel, period.to, today, aspect)
  }

  // The town gets no blame unless the hotel left it, or the other hotels' ratings there changed.
  claim if succeeds
      and state.is_valid()
      and state.hotels.row(reader.hotel) is some(hotel)
      and neighbours(state, reader.hotel, hotel, period.from, today)
        == neighbours(state, reader.hotel, hotel, period.to, today) {
    every effect in result.explanation.value.causes {
      if effect.cause is :town_average { effect.change == 0 }
    }
  }

  id = reader.hotel
  facts = gather_facts(state, id, error.found(state.hotels.get(id)), period, today)
  Breakdown {
    hotel: id,
    aspect,
    from: period.from,
    to: period.to,
    explanation: format.Flat(explanation.explain(facts, aspect)),
    ratings: count_activity(state, id, period, today),
  }
}

fn gather_facts(state: State, id: Text, hotel: Hotel, period: Period, today: Date) -> Facts {
  // The moves account for all that the hotel's ratings gained or lost.
  claim if state.is_valid() {
    result.moves.sums_after(result.aged) == state.faded_on(period.to, today, :hotel, id)
  }

  (start, end) = (AsOf(period.from, today), AsOf(period.to, today))
  var standing = Standing(state, id, hotel, today)
  standing.rewind(state, end)
  proof standing.has_sums_of(state, period.to, today)
  town_end = standing.town.faded(end.day)

  standing.rewind(state, start)
  proof standing.has_sums_of(state, period.from, today)
  (own_start, town_start) = (standing.hotel.faded(start.day), standing.town.faded(start.day))
  aged = standing.hotel.faded(end.day)
  moves = listed_moves(state, id, start, end, Weighing { faded_on: end.day })

  backdrop: Backdrop = if is_misplaced(hotel, start, own_start)
      or is_misplaced(hotel, end, moves.applied_to(aged)) {
    :fixed(town_start)
  } else {
    :neighbours(town_start.minus(own_start))
  }

  Facts { start: own_start, aged, moves, backdrop, town_end }
}

// Whether reports have a rated hotel in a former town, whose average doesn't have its ratings. A
// rated hotel can't move, so that's only so if the clock was set back past its change of town.
fn is_misplaced(hotel: Hotel, at: AsOf, own: Tally) -> Bool {
  own.size > 0 and hotel.town_on(at.moves_through) != hotel.town
}

fn count_activity(state: State, id: Text, period: Period, today: Date) -> Activity {
  moves = listed_moves(state, id, AsOf(period.from, today), AsOf(period.to, today), one_each)
  Activity { new: moves.added.size, held: moves.held.size, released: moves.released.size }
}

// A hotel's moves between two times. A release cancels with the next hold of its
// rating if both are among them, so no rating is left with a second hold or a second release.
fn listed_moves(state: State, hotel: Text, start: AsOf, end: AsOf, weighing: Weighing) -> Moves {
  require start.moves_through <= end.moves_through
  claim every part: Part {
    spec measure = Measure { weighing, part }
    result.net(part)
      == state.hotel_ledger.gain_since(start.moves_through, hotel, measure)
        - state.hotel_ledger.gain_since(end.moves_through, hotel, measure)
  }

  (after, through) = (start.moves_through, end.moves_through)
  undone = rehold.undone_releases(state.reholds, hotel, after, through, weighing)
  state.hotel_ledger.moves(hotel, after, through, weighing).without(undone)
}
