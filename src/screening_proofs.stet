// The terms and lemmas that only screening.stet's own proofs use.
part of screening

// What `Surveys.accepts` comes to, for all the uploads that have one id.
spec fn are_usable(
  uploads: [Loop],
  unreadable_ids: Set<Name>,
  markers: Map<Name, Marker>,
  date: Date,
  tolerance: Tolerance,
) -> Bool {
  opaque
  uploads.first() is some(survey)
    and (every other in uploads { other == survey })
    and not unreadable_ids.has(survey.id)
    and survey.date <= date
    and leveling.closes(survey, tolerance)
    and markers.get(survey.marker) is some(marker)
    and marker.height_on(survey.date) is not none
}

proof fn uploads_stand_for_their_id(
  surveys: Surveys,
  survey: Loop,
  uploads: [Loop],
  unreadable_ids: Set<Name>,
  markers: Map<Name, Marker>,
  date: Date,
  tolerance: Tolerance,
) {
  require surveys.loops.has(survey)
  require uploads == surveys.loops.filter(other => other.id == survey.id)
  require unreadable_ids.has(survey.id) == surveys.unreadable.any(each => each.loop_id == survey.id)
  claim surveys.accepts(survey, markers, date, tolerance)
    == are_usable(uploads, unreadable_ids, markers, date, tolerance)
}

spec fn readings_at(points: [(Name, Reading)], point: Name) -> [Reading] {
  points.filter(each => each.0 == point).map(each => each.1)
}

// Whether these are the readings from the loop's first `count` legs.
spec fn are_readings_of(points: [(Name, Reading)], survey: Loop, count: Int) -> Bool {
  every point: Name {
    readings_at(points, point).map(reading => sighting(reading)) == sightings(survey, point, count)
  }
}

// Whether a point has gained just the loop's readings, and kept those from every other loop.
spec fn is_extended(after: [Reading], before: [Reading], survey: Loop, point: Name) -> Bool {
  (every reading in after { reading.loop_id == survey.id or before.has(reading) })
    and from_loop(after, survey.id) == sightings(survey, point, survey.legs.size)
    and every id: Name {
      id == survey.id or from_loop(after, id) == from_loop(before, id)
    }
}

proof fn adding_a_loop(before: [Reading], added: [Reading], survey: Loop, point: Name) {
  require every reading in before { reading.loop_id != survey.id }
  require added.map(reading => sighting(reading)) == sightings(survey, point, survey.legs.size)
  claim is_extended(before + added, before, survey, point)

  prove every i in 0..added.size {
    sighting(added[i]) == sightings(survey, point, survey.legs.size)[i]
  }

  prove every reading in added { reading.loop_id == survey.id }
}
