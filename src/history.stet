// Turns a pier's readings, which are relative to markers, into a history of how far it has sunk.
part history_proofs

import time
import ./markers { Marker, have_same_heights, only_a_survey_moves_a_marker }
import ./units { Height, Millimeters, Name }

// What an adjusted loop says of a point on it. It holds no marker's height, so it can't go stale.
pub data Reading { date: time.Date, loop_id: Name, marker: Name, above_marker: Millimeters }

// `sunk` is how far the pier is below its first observation.
pub data Observation { reading: Reading, height: Millimeters, sunk: Millimeters }

pub fn Observation.date(self) -> time.Date { @reading.date }

// An observation on the day of a load may have come before it, so it doesn't count.
pub fn Observation.is_since(self, last_load: time.Date?) -> Bool {
  if last_load is some(load) { load < @date() } else { true }
}

// A pier's observations, oldest first. A day may have several.
pub type History { pub readonly observations: List<Observation> }
  claim every j in 0..@observations.size {
    every i in 0..j { @observations[i].date() <= @observations[j].date() }
  }

pub spec fn History.readings(self) -> [Reading] { @observations.map(each => each.reading) }

// How far the pier had sunk according to the day's first reading, or none if it wasn't read then.
pub spec fn History.first_on(self, date: time.Date) -> Millimeters? {
  @observations.first_where(each => each.date() == date)?.sunk
}

// Whether the pier wasn't read from this observation's marker on any later day.
pub spec fn History.is_last_from_its_marker(self, last: Observation) -> Bool {
  every each in @observations {
    if each.reading.marker == last.reading.marker { each.date() <= last.date() }
  }
}

// Whether a marker that the pier was read from since `start` has been this many units from where it
// was at the last such reading, on some day from then through `report_date`.
pub spec fn History.has_marker_move(
  self,
  markers: Map<Name, Marker>,
  start: time.Date,
  report_date: time.Date,
  move: Int,
) -> Bool {
  opaque
  any last in @observations {
    last.date() >= start and @is_last_from_its_marker(last) and any day: time.Date {
      last.date() <= day <= report_date
        and markers.get(last.reading.marker) is some(marker)
        and marker.move_between(last.date(), day) == move
    }
  }
}

// Whether it has each of the other's readings, under whatever loop id.
pub spec fn History.has_readings_of(self, other: History) -> Bool {
  opaque
  every theirs in other.observations {
    any ours in @observations {
      ours.date() == theirs.date()
        and ours.reading.marker == theirs.reading.marker
        and ours.reading.above_marker == theirs.reading.above_marker
    }
  }
}

// Whether each height is its reading above the marker's height on that day, and each `sunk` is how
// far that is below the first.
pub spec fn History.is_measured_from(self, markers: Map<Name, Marker>) -> Bool {
  every each in @observations {
    markers.get(each.reading.marker) is some(marker)
      and marker.height_on(each.date()) is some(marker_height)
      and each.height.units == marker_height.units + each.reading.above_marker.units
      and each.sunk.units == @observations[0].height.units - each.height.units
  }
}

// Whether both were read from the same marker, with no survey of that marker in between.
spec fn share_a_reference(a: Reading, b: Reading, markers: Map<Name, Marker>) -> Bool {
  a.marker == b.marker
    and markers.get(a.marker) is some(marker)
    and marker.has_no_survey_between(a.date, b.date)
}

pub spec fn taken_by(readings: [Reading], date: time.Date, id: Name) -> [Reading] {
  readings.filter(reading => reading.date == date and reading.loop_id == id)
}

// Each reading's marker must have a height on its date.
pub fn History.of(readings: [Reading], markers: Map<Name, Marker>) -> History {
  claim is_permutation(result.readings(), readings)

  // A day's first reading is from the loop whose id sorts first.
  claim every j in 0..result.observations.size {
    every i in 0..j {
      a = result.observations[i].reading
      b = result.observations[j].reading
      if a.date == b.date { a.loop_id <= b.loop_id }
    }
  }

  // One loop's readings stay in the order that they were taken in.
  claim every date: time.Date {
    every id: Name {
      taken_by(result.readings(), date, id) == taken_by(readings, date, id)
    }
  }

  claim result.is_measured_from(markers)

  // **No false movement.** Between two surveys of a marker, a pier moves by just what the
  // surveyors measured, whatever corrections have been published.
  claim every a in result.observations {
    every b in result.observations {
      if share_a_reference(a.reading, b.reading, markers) {
        b.sunk - a.sunk == a.reading.above_marker - b.reading.above_marker
      }
    }
  }

  in_order = readings.sorted_by(reading => (reading.date, reading.loop_id[..]))
  prove every date: time.Date {
    every id: Name { taken_by(in_order, date, id) == taken_by(readings, date, id) }
  } by {
    sorting_keeps_a_loop_in_order(in_order, readings, date, id)
  }

  first = in_order.first() else return History { observations: [] }
  baseline = height_of(first, markers)
  observations = in_order.map(reading => {
    height = height_of(reading, markers)
    Observation { reading, height, sunk: baseline - height }
  })

  prove observations.map(each => each.reading) == in_order

  // The marker drops out of a difference between two such readings. This spares a long search.
  prove every a in observations {
    every b in observations {
      if share_a_reference(a.reading, b.reading, markers) {
        markers[a.reading.marker].height_on(a.date())
          == markers[b.reading.marker].height_on(b.date())
      }
    }
  } by {
    only_a_survey_moves_a_marker(markers[a.reading.marker], a.date(), b.date())
  }

  History { observations }
}

// Returns the days on which the pier was observed since its last load, each once and in order.
pub fn History.survey_days(self, last_load: time.Date?) -> List<time.Date> {
  claim result.strictly_sorted((a, b) => a < b)
  claim every day in result {
    any each in @observations { each.date() == day and each.is_since(last_load) }
  }

  claim every each in @observations {
    if each.is_since(last_load) { result.has(each.date()) }
  }

  var days = List<time.Date>()
  for each in @observations {
    if each.is_since(last_load) and days.last() != each.date() { days.push(each.date()) }
  }

  days
}

// Of the markers that the pier was read from since `start`, returns the furthest that one has moved
// between the pier's last reading from it and `report_date`. Earlier moves are in the readings
// already.
pub fn History.marker_move(
  self,
  markers: Map<Name, Marker>,
  start: time.Date,
  report_date: time.Date,
) -> Millimeters {
  claim every move: Int {
    if @has_marker_move(markers, start, report_date, move) { move <= result.units }
  }

  claim result >= 0
  claim result == 0 or @has_marker_move(markers, start, report_date, result.units)

  var last_read = Map<Name, time.Date>()
  for at, each in @observations {
    invariant every name, date in last_read {
      date >= start and any i in 0..at {
        @observations[i].reading.marker == name and @observations[i].date() == date
      }
    }

    invariant every i in 0..at {
      if @observations[i].date() >= start {
        last_read.get(@observations[i].reading.marker) is some(date)
          and @observations[i].date() <= date
      }
    }

    if each.date() >= start { last_read[each.reading.marker] = each.date() }
  }

  prove every last in @observations {
    if last.date() >= start {
      @is_last_from_its_marker(last) == (last_read.get(last.reading.marker) == last.date())
    }
  }

  var furthest: Millimeters = 0
  for name, date in last_read {
    invariant furthest >= 0
    invariant furthest == 0 or @has_marker_move(markers, start, report_date, furthest.units)
    invariant every done, read_on in last_read {
      every day: time.Date {
        if not _rest.has(done) and read_on <= day <= report_date {
          markers.get(done) is some(marker)
            and marker.move_between(read_on, day) is some(move)
            and move <= furthest.units
        }
      }
    }

    furthest = max(furthest, markers[name].furthest_move(date, report_date))
  }

  furthest
}

fn height_of(reading: Reading, markers: Map<Name, Marker>) -> Millimeters {
  marker_height = markers[reading.marker].height_on(reading.date)
    else panic("a loop is only accepted if its marker has a height")
  marker_height + reading.above_marker
}

// A history depends on nothing about a marker but its heights.
pub proof fn same_heights_give_same_history(
  readings: [Reading],
  a: Map<Name, Marker>,
  b: Map<Name, Marker>,
) {
  require have_same_heights(a, b)
  claim if History.of(readings, a) returns from_a {
    if History.of(readings, b) returns from_b { from_a == from_b }
  }
}
