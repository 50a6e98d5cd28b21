// Why a search gives the same answer without the held and rejected ratings that don't lean its way.
part of burst_rule

proof fn same_search(stored: State, without: State, new: Rating, window: Window, lean: Lean) {
  require every stay: Text {
    without.ratings.row(stay) == stored.ratings.row(stay)
      or (without.ratings.row(stay) is none
        and stored.ratings.row(stay) is some(aside)
        and aside.status is :held(_) | :rejected(_))
  }

  claim Search.of(stored, new, window, lean) == Search.of(without, new, window, lean)

  prove every level: Level {
    every place: Text {
      every measure: Measure {
        state.total(stored.ratings, level, place, measure)
          == state.total(without.ratings, level, place, measure)
      }
    }
  } by {
    state.same_sum(
      stored.ratings,
      without.ratings,
      rating => state.contribution(rating, level, place, measure),
    )
  }

  spec last = time.epoch_day(new.rated_on) - length(window)
  state.size_is_count(stored.ratings, new.hotel, last - 83, last)
  state.size_is_count(without.ratings, new.hotel, last - 83, last)
}

proof fn same_catch(ratings: Ratings, without: Ratings, search: Search, rating: Rating) {
  spec is_apart = every stay: Text {
    without.row(stay) == ratings.row(stay)
      or (without.row(stay) is none
        and ratings.row(stay) is some(aside)
        and aside.status is :held(_) | :rejected(_)
        and leaning(aside.stars, search.usual) != some(search.lean))
  }

  claim if is_apart {
    search.catches(ratings, rating) == search.catches(without, rating)
  }

  if is_apart {
    prove every start: Int {
      search.has_burst(ratings, start) == search.has_burst(without, start)
    } by {
      state.same_number(ratings, without, it => search.finds(it, start))
      state.same_number(ratings, without, it => search.paces(it, start))
    }
  }
}
