// The lemmas that report.stet's claims rest on.
part of report

// It's still the accepted loops' readings once they're sorted into a history.
proof fn sorting_keeps_the_readings(
  surveys: Surveys,
  readings: [Reading],
  in_order: [Reading],
  point: Name,
  markers: Map<Name, Marker>,
  date: Date,
  tolerance: Tolerance,
) {
  require surveys.give_readings(readings, point, markers, date, tolerance)
  require is_permutation(in_order, readings)
  require every day: Date {
    every id: Name {
      history.taken_by(in_order, day, id) == history.taken_by(readings, day, id)
    }
  }

  claim surveys.give_readings(in_order, point, markers, date, tolerance)

  prove every survey in surveys.loops {
    if surveys.accepts(survey, markers, date, tolerance) {
      screening.from_loop(in_order, survey.id) == screening.from_loop(readings, survey.id)
    }
  } by {
    prove every reading in readings {
      if reading.loop_id == survey.id { reading.date == survey.date }
    } by {
      is_among_its_loops(readings, reading)
    }

    a_loop_has_one_date(readings, survey.date, survey.id)
    a_loop_has_one_date(in_order, survey.date, survey.id)
  }
}

proof fn is_among_its_loops(readings: [Reading], reading: Reading) {
  require readings.has(reading)
  claim screening.from_loop(readings, reading.loop_id).has(screening.sighting(reading))
}

proof fn a_loop_has_one_date(readings: [Reading], day: Date, id: Name) {
  require every reading in readings {
    if reading.loop_id == id { reading.date == day }
  }

  claim readings.filter(reading => reading.loop_id == id) == history.taken_by(readings, day, id)
}
