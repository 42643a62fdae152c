// The lemmas that stability.stet's claims rest on.
part of stability

// An earlier start only adds readings and markers, so if any start will do, the latest one does.
proof fn the_recent_period_decides(
  history: History,
  days: [Date],
  start: Date,
  movement: Millimeters,
  marker_move: Millimeters,
  markers: Map<Name, Marker>,
  today: Date,
  criteria: Criteria,
) {
  require any i in 0..days.size - 1 { days[i] == start }
  require days_between(start, days[days.size - 1]) >= criteria.steady_days
  require every i in 0..days.size - 1 {
    if days_between(days[i], days[days.size - 1]) >= criteria.steady_days { days[i] <= start }
  }

  require is_within_limit_since(history, start, movement.units)
  require not is_within_limit_since(history, start, movement.units - 1)
  require movement <= criteria.max_movement
  require every move: Int {
    if history.has_marker_move(markers, start, today, move) { move <= marker_move.units }
  }

  require marker_move == 0 or history.has_marker_move(markers, start, today, marker_move.units)
  claim holds_still_with_markers(history, days, markers, today, criteria)
    == (movement.units + marker_move.units <= criteria.max_movement.units)

  prove every earlier: Date {
    if earlier <= start and marker_move != 0 {
      history.has_marker_move(markers, earlier, today, marker_move.units)
    }
  }
}
