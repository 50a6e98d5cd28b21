// Why searching a hotel's batches gives the same answer as searching its ratings one by one.
part of holding

spec fn is_view_of(seen: [Seen], batches: [Batch], search: Search) -> Bool {
  seen.size == batches.size and every at, batch in batches {
    seen[at].day == batch.day
      and seen[at].size == (if search.heeds(batch.stars, batch.status) { batch.size } else { 0 })
      and seen[at].is_suspect == search.suspects(batch.stars, batch.status)
  }
}

proof fn seen_as_ratings(
  seen: [Seen],
  batches: [Batch],
  ratings: Ratings,
  search: Search,
  start: Int,
) {
  spec days = burst_rule.length(search.window)

  require is_view_of(seen, batches, search), start <= search.day < start + days
  require are_batches_of(
    batches,
    ratings,
    search.hotel,
    search.day - days + 1,
    search.day + days - 1,
  )

  claim screening.meets_rule(seen, search.window, start, search.pace)
    == search.has_burst(ratings, start)

  spec last = start + days - 1
  same_sums(seen, batches, search, start, last)
  table_sums.sum_of_groups(
    ratings.entries(),
    batches,
    (row, batch) => batch.has(search.hotel, row.1),
    batch => batch.size,
    batch => start <= batch.day <= last and search.heeds(batch.stars, batch.status),
  )
  prove screening.ratings_in(seen, start, last) == search.number_in_pace(ratings, start)
  table_sums.sum_of_groups(
    ratings.entries(),
    batches,
    (row, batch) => batch.has(search.hotel, row.1),
    batch => batch.size,
    batch => start <= batch.day <= last and search.suspects(batch.stars, batch.status),
  )
  prove screening.suspects_in(seen, start, last) == search.number_found(ratings, start)
}

proof fn same_sums(seen: [Seen], batches: [Batch], search: Search, first: Int, last: Int) {
  require is_view_of(seen, batches, search)
  claim screening.ratings_in(seen, first, last)
    == batches.sum(
      batch => if first <= batch.day <= last and search.heeds(batch.stars, batch.status) {
        batch.size
      } else {
        0
      }
    )
  claim screening.suspects_in(seen, first, last)
    == batches.sum(
      batch => if first <= batch.day <= last and search.suspects(batch.stars, batch.status) {
        batch.size
      } else {
        0
      }
    )
}

// A burst has no more ratings than all the windows that include the day.
proof fn too_few_for_a_burst(ratings: Ratings, search: Search) {
  spec days = burst_rule.length(search.window)
  spec near = number_dated(ratings, search.hotel, search.day - days + 1, search.day + days - 1)
  claim every rating: Rating {
    if search.catches(ratings, rating) { near >= 5 and near * 84 >= 2 * search.pace * days }
  }
}
