// Compares the server with a slow model of README.md's rules, over long random histories. The model
// keeps a plain list of ratings, and shares no code with the server.
import random
import server/scenarios { Reply, anonymous, day, move_clock }
import ./scenes { add_hotel, add_mixed_rating, date, fields, hold, moderator, rule_on, with_server }

with scenarios

// Each hotel's id and town.
const hotels: [(Str, Str); 3] = [("a", "bath"), ("b", "bath"), ("c", "york")]
const aspects: [Str; 4] = ["overall", "cleanliness", "service", "location"]

type Fate = counted | held | released | rejected

// `moves` has an H for each time that it left the score, and an R for each time that it came back.
data Rating { hotel: Int, dated: Int, stars: List<Int>, fate: Fate = :counted, moves: Text = "" }

fn Rating.counts(self) -> Bool { @fate is :counted | :released }

fn Rating.become(edit self, fate: Fate) {
  if fate is :held and @counts() { @moves.add("H") }
  if fate is :released { @moves.add("R") }
  @fate = fate
}

fn Rating.thirds(self, aspect: Int) -> Int {
  if aspect == 0 { @stars.sum() } else { 3 * @stars[aspect - 1] }
}

fn Rating.weight(self, on: Int) -> Int {
  if @dated > on or not @counts() { return 0 }
  (1e6 / F64(2).pow(F64(on - @dated) / 365)).round().to_int() else panic("it's at most a million")
}

// In hundredths.
fn mean(ratings: [Rating], on: Int, aspect: Int, extra_weight: Int, extra_at: Int) -> Int {
  total = ratings.sum(it => 100 * it.weight(on) * it.thirds(aspect)) + 3 * extra_weight * extra_at
  weight = ratings.sum(it => it.weight(on)) + extra_weight
  total.mul_div(1, 3 * weight, :half_up) else panic("it's at most 500")
}

fn model_average(ratings: [Rating], hotel: Int, on: Int, aspect: Int) -> Int {
  town = ratings.filter(it => hotels[it.hotel].1 == hotels[hotel].1)
  mean(town, on, aspect, max(0, 10_000_000 - town.sum(it => it.weight(on))), 300)
}

fn pulled_to(average: Int, ratings: [Rating], hotel: Int, on: Int, aspect: Int) -> Int {
  mean(ratings.filter(it => it.hotel == hotel), on, aspect, 20_000_000, average)
}

fn model_score(ratings: [Rating], hotel: Int, on: Int, aspect: Int) -> Int {
  pulled_to(model_average(ratings, hotel, on, aspect), ratings, hotel, on, aspect)
}

// 1 for high, -1 for low and 0 for neither.
fn model_lean(rating: Rating, usual: [Int]) -> Int {
  gaps = List.filled_by(4, aspect => 100 * rating.thirds(aspect) - 3 * usual[aspect])
  if gaps[0].abs() >= 150 { return gaps[0].sign() }
  if gaps.any(gap => gap <= -450) { -1 } else if gaps.any(gap => gap >= 450) { 1 } else { 0 }
}

// Searches the windows of `days` days that include `dated`, and returns the positions of the
// suspects in any bursts. There are `parts` such windows in 12 weeks.
fn model_screen(ratings: [Rating], hotel: Int, dated: Int, days: Int, parts: Int) -> List<Int> {
  baseline = ratings.filter(it => it.hotel != hotel or dated - it.dated >= days)
  usual = List.filled_by(4, aspect => model_score(baseline, hotel, dated, aspect))
  in_12_weeks =
    baseline.count(it => it.hotel == hotel and it.counts() and dated - it.dated < days + 84)
  var caught = List<Int>()
  for start in dated - days + 1..=dated {
    window = positions_where(ratings, it => it.hotel == hotel and start <= it.dated < start + days)
    for way in [-1, 1] {
      pace = window.count(at => ratings[at].counts() or model_lean(ratings[at], usual) == way)
      suspects =
        window.filter(at => ratings[at].fate != :released and model_lean(ratings[at], usual) == way)
      if suspects.size >= 5
          and parts * suspects.size >= in_12_weeks
          and parts * pace >= 2 * in_12_weeks {
        caught.extend(suspects)
      }
    }
  }

  caught
}

fn positions_where(ratings: [Rating], is_wanted: fn(Rating) -> Bool) -> List<Int> {
  List.filled_by(ratings.size, at => at).filter(at => is_wanted(ratings[at]))
}

// A stay's id is its rating's position.
fn post_some(edit ratings: List<Rating>, edit rng: random.Rng, today: Int) {
  (hotel, level) = (rng.below(3), 1 + rng.below(5))
  spread = if rng.below(3) == 0 { 36 } else { 9 }
  for _ in 0..=rng.below(12) {
    (stay, days_ago) = ("{ratings.size}", rng.below(spread))
    stars = List.filled_by(3, _ => if rng.below(4) == 0 { 1 + rng.below(5) } else { level })
    add_mixed_rating(stay, hotels[hotel].0, (stars[0], stars[1], stars[2]), days_ago)

    ratings.push(Rating { hotel, dated: today - days_ago, stars })
    caught = model_screen(ratings, hotel, today - days_ago, days: 7, parts: 12)
      + model_screen(ratings, hotel, today - days_ago, days: 28, parts: 3)
    for at in caught {
      if ratings[at].fate is :counted { ratings[at].become(:held) }
    }
  }
}

// Rules on the oldest open burst, and makes its first rating an exception.
fn rule_on_one(edit ratings: List<Rating>, releases: Bool) {
  queue = moderator().get("/bursts")
  if queue.int_at("bursts.size") == 0 {
    expect not ratings.any(it => it.fate is :held)
    return
  }

  id = queue.text_at("bursts.0.id")
  burst = moderator().get("/bursts/{id}")
  stays = List.filled_by(burst.int_at("ratings.size"), at => burst.text_at("ratings.{at}.stay"))
  expect rule_on(id, if releases { "release" } else { "reject" }, stays.size, [stays[0]]).status()
    == 200
  for position, stay in stays {
    edit rating = ratings[stay.to_int() else panic("a stay's id is a number")]
    expect rating.fate is :held
    rating.become(if releases == (position > 0) { :released } else { :rejected })
  }
}

// Holds some of a hotel's ratings by hand, and most of those that have had a ruling.
fn hold_some(edit ratings: List<Rating>, edit rng: random.Rng) {
  hotel = rng.below(3)
  var stays = List<Text>()
  for at in positions_where(ratings, it => it.hotel == hotel and it.fate is not :held) {
    if rng.below(8) < (if ratings[at].fate is :counted { 1 } else { 6 }) {
      stays.push("{at}")
      ratings[at].become(:held)
    }
  }

  if not stays.is_empty() { expect hold(stays, hotels[hotel].0).status() == 201 }
}

fn hundredths(number: Str) -> Int {
  number.replace(".", "").to_int() else panic("it has two places")
}

// The model at the end of a day, or so far today.
data Snapshot { date: Text, day: Int, ratings: List<Rating> }

// `at` is where a listing or a trend's point is in the reply.
fn check_scores(reply: Reply, at: Str, hotel: Int, then: Snapshot) {
  Snapshot { day: on, ratings, .. } = then
  expect reply.int_at("{at}ratings") == ratings.count(it => it.hotel == hotel and it.counts())
  for aspect, name in aspects {
    expect hundredths(reply.json_at("{at}scores.{name}")) == model_score(ratings, hotel, on, aspect)
    expect hundredths(reply.json_at("{at}town_average.{name}"))
      == model_average(ratings, hotel, on, aspect)
  }
}

// The five newest that count, and of one date, the first by their stays' ids as text.
fn model_latest(ratings: [Rating], hotel: Int) -> List<Rating> {
  positions = positions_where(ratings, it => it.hotel == hotel and it.counts())
  positions.sorted_by(at => (-ratings[at].dated, "{at}")).first_items(5).map(at => ratings[at])
}

fn check_latest(reply: Reply, hotel: Int, now: Snapshot) {
  wanted = model_latest(now.ratings, hotel)
  expect fields(reply, "latest_ratings", "rated_on") == wanted.map(it => date(now.day - it.dated))
  for at, rating in wanted {
    expect aspects[1..].map(name => reply.int_at("latest_ratings.{at}.stars.{name}"))
      == rating.stars
  }

  if wanted.first() is some(newest) {
    expect reply.text_at("last_rated_on") == date(now.day - newest.dated)
  } else {
    expect not reply.contains("last_rated_on")
  }
}

// The score before a period, and then after each of a breakdown's five causes.
fn model_stages(from: Snapshot, to: Snapshot, hotel: Int, aspect: Int) -> List<Int> {
  with_new = with_new_ones(from, to)
  with_holds = List.filled_by(with_new.size, at => {
    is_newly_held = listed_moves(from, to, at).has('H')
    Rating { ..with_new[at], fate: if is_newly_held { :held } else { with_new[at].fate } }
  })

  [
    model_score(from.ratings, hotel, from.day, aspect),
    score_if_others_stood(from, from.ratings, hotel, to.day, aspect),
    score_if_others_stood(from, with_new, hotel, to.day, aspect),
    score_if_others_stood(from, with_holds, hotel, to.day, aspect),
    score_if_others_stood(from, to.ratings, hotel, to.day, aspect),
    model_score(to.ratings, hotel, to.day, aspect),
  ]
}

// The hotel has its own `ratings`. The other hotels' are as they stood at `from`, and are redated
// to be as old as they were then.
fn score_if_others_stood(
  from: Snapshot,
  ratings: [Rating],
  hotel: Int,
  on: Int,
  aspect: Int,
) -> Int {
  others = from.ratings
    .filter(it => it.hotel != hotel)
    .map(it => Rating { ..it, dated: it.dated + on - from.day })
  model_score(others + ratings.filter(it => it.hotel == hotel), hotel, on, aspect)
}

// A rating's moves in a period, without each release that a hold followed.
fn listed_moves(from: Snapshot, to: Snapshot, at: Int) -> Text {
  earlier = from.ratings.get(at)?.moves else ""
  to.ratings[at].moves.trim_prefix(earlier).replace("RH", "")
}

// The ratings as they'd be at the end of a period, if it had had no holds or rulings.
fn with_new_ones(from: Snapshot, to: Snapshot) -> List<Rating> {
  from.ratings + to.ratings[from.ratings.size..].map(it => Rating { ..it, fate: :counted })
}

fn check_reports(hotel: Int, aspect: Int, from: Snapshot, to: Snapshot) {
  (path, period) = ("/hotels/{hotels[hotel].0}", "from={from.date}&to={to.date}")
  trend = moderator().get("{path}/trend?{period}&step_days=366")
  check_scores(trend, "points.0.", hotel, from)
  check_scores(trend, "points.{trend.int_at("points.size") - 1}.", hotel, to)

  breakdown = moderator().get("{path}/breakdown?{period}&aspect={aspects[aspect]}")
  stages = model_stages(from, to, hotel, aspect)
  expect ["before", "after", "change"].map(name => hundredths(breakdown.json_at(name)))
    == [stages[0], stages[5], stages[5] - stages[0]]
  expect List.filled_by(5, at => hundredths(breakdown.json_at("causes.{at}.change")))
    == List.filled_by(5, at => stages[at + 1] - stages[at])

  moves = positions_where(to.ratings, it => it.hotel == hotel).map(at => listed_moves(from, to, at))
  expect ["new", "held", "released"].map(name => breakdown.int_at("ratings.{name}")) == [
    moves.size - from.ratings.count(it => it.hotel == hotel),
    moves.sum(it => it.count("H")),
    moves.sum(it => it.count("R")),
  ]
}

test "scores, holds, trends and breakdowns match the model" {
  set_time_limit(120s)
  (seed, holds_by_hand) = (each(0..8), each(false, true))
  with_server(() => {
    for (id, town) in hotels { _ = add_hotel(id, town) }
    var rng = random.new(u64(seed)), ratings = List<Rating>(), today = 0
    var pasts: List<Snapshot> = [Snapshot { date: date(1), day: -1, ratings: [] }]
    var picker = random.new(u64(seed + 100))
    for round in 0..80 {
      match rng.below(10) {
        0..=4 => post_some(edit ratings, edit rng, today)
        5..=6 => rule_on_one(edit ratings, rng.below(3) > 0)
        else => {
          pasts.push(Snapshot { date: date(0), day: today, ratings })
          days = 1 + rng.below(if rng.below(8) == 0 { 400 } else { 8 })
          move_clock(day * days)
          today += days
        }
      }

      if holds_by_hand and round % 4 == 3 {
        rule_on_one(edit ratings, rng.below(4) > 0)
        hold_some(edit ratings, edit rng)
      }

      // Each hotel gets one period that ends now, and one that has ended.
      now = Snapshot { date: date(0), day: today, ratings }
      for hotel in 0..3 {
        listing = anonymous().get("/hotels/{hotels[hotel].0}")
        check_scores(listing, "", hotel, now)
        check_latest(listing, hotel, now)
        first = rng.below(pasts.size)
        check_reports(hotel, 0, pasts[first], now)
        check_reports(
          hotel,
          picker.below(4),
          pasts[first],
          pasts[first + picker.below(pasts.size - first)],
        )
      }
    }

    expect Fate.all.all(fate => ratings.any(it => it.fate == fate))
    expect ratings.any(it => it.moves.contains("RH")) == holds_by_hand
  })
}
