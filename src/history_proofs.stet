// Why sorting a pier's readings leaves those from one loop in their order.
part of history

spec fn comes_before(a: Reading, b: Reading) -> Bool {
  a.date < b.date or (a.date == b.date and a.loop_id < b.loop_id)
}

// Returns the readings' positions in sorted order, with ties in the order that they had. Only the
// proof uses this, but it's ordinary code since there's no sort for specs.
fn sorted_positions(readings: [Reading]) -> List<Int> {
  claim is_permutation(result, range_list(0, readings.size))
  claim every j in 0..result.size {
    every i in 0..j {
      comes_before(readings[result[i]], readings[result[j]])
        or (not comes_before(readings[result[j]], readings[result[i]]) and result[i] < result[j])
    }
  }

  positions = List.filled_by(readings.size, at => at)
  positions.sorted_by(at => (readings[at].date, readings[at].loop_id[..], at))
}

spec fn is_taken_by(readings: [Reading], at: Int, date: time.Date, id: Name) -> Bool {
  0 <= at < readings.size and readings[at].date == date and readings[at].loop_id == id
}

proof fn filter_by_positions(readings: [Reading], positions: [Int], date: time.Date, id: Name) {
  require every at in positions { 0 <= at < readings.size }
  claim taken_by(positions.map(at => readings[at]), date, id)
    == positions.filter(at => is_taken_by(readings, at, date, id)).map(at => readings[at])
}

proof fn filter_ascends(positions: [Int], is_kept: fn(Int) -> Bool) {
  require every j in 0..positions.size {
    every i in 0..j {
      if is_kept(positions[i]) and is_kept(positions[j]) { positions[i] < positions[j] }
    }
  }

  claim positions.filter(is_kept).strictly_sorted((a, b) => a < b)

  if positions.size > 0 { filter_ascends(positions[..positions.size - 1], is_kept) }
}

proof fn sorting_keeps_a_loop_in_order(
  in_order: [Reading],
  readings: [Reading],
  date: time.Date,
  id: Name,
) {
  require readings.size <= Size.max_items()
  require in_order.sorted((a, b) => comes_before(a, b))
  require keeps_ties(in_order, readings, (a, b) => comes_before(a, b))
  claim taken_by(in_order, date, id) == taken_by(readings, date, id)

  // Sorting the positions, with ties in their own order, gives the same list.
  positions = range_list(0, readings.size)
  sources = sorted_positions(readings)
  gathered = sources.map(at => readings[at])
  prove every at in 0..readings.size { positions.count_of(at) == 1 }
  keeps_ties_by_indexes(gathered, readings, sources, (a, b) => comes_before(a, b))
  stable_sorts_agree(in_order, gathered, readings, (a, b) => comes_before(a, b))

  // The loop's positions are then in ascending order, as they were to begin with.
  after = sources.filter(at => is_taken_by(readings, at, date, id))
  before = positions.filter(at => is_taken_by(readings, at, date, id))
  filter_ascends(sources, at => is_taken_by(readings, at, date, id))
  filter_ascends(positions, at => is_taken_by(readings, at, date, id))  // and before the sort
  same_members_sorted(after, before, (a, b) => a < b)
  filter_by_positions(readings, sources, date, id)
  filter_by_positions(readings, positions, date, id)   // and likewise before the sort
  prove positions.map(at => readings[at]) == readings  // which is the list that was given
}
