// The terms and lemmas that only screening.stet's own proofs use.
part of screening

// What `Viaduct.accepts` comes to, for all the uploads that have one id.
spec fn are_usable(
  uploads: [Loop],
  unreadable_ids: Set<Name>,
  pier_ids: Set<Name>,
  markers: Map<Name, Marker>,
  report_date: Date,
  tolerance: Tolerance,
) -> Bool {
  opaque
  uploads.first() is some(upload)
    and (every other in uploads { other == upload })
    and not unreadable_ids.has(upload.id)
    and upload.date <= report_date
    and leveling.closes(upload, tolerance)
    and markers.get(upload.marker) is some(marker)
    and marker.height_on(upload.date) is not none
    and not pier_ids.has(upload.marker)
}

proof fn uploads_stand_for_their_id(
  viaduct: Viaduct,
  upload: Loop,
  uploads: [Loop],
  unreadable_ids: Set<Name>,
  pier_ids: Set<Name>,
  markers: Map<Name, Marker>,
  report_date: Date,
  tolerance: Tolerance,
) {
  require viaduct.loops.has(upload)
  require uploads == viaduct.loops.filter(other => other.id == upload.id)
  require unreadable_ids.has(upload.id) == viaduct.unreadable.any(each => each.loop_id == upload.id)
  require pier_ids.has(upload.marker) == viaduct.piers.any(pier => pier.id == upload.marker)
  claim viaduct.accepts(upload, markers, report_date, tolerance)
    == are_usable(uploads, unreadable_ids, pier_ids, markers, report_date, tolerance)
}

spec fn has_visit(loops: [Loop], point: Name, day: Date) -> Bool {
  any upload in loops { upload.date == day and upload.visits(point) }
}

spec fn readings_at(points: [(Name, Reading)], point: Name) -> [Reading] {
  points.filter(each => each.0 == point).map(each => each.1)
}

// Whether these are the readings from the loop's first `count` legs.
spec fn are_readings_of(points: [(Name, Reading)], upload: Loop, count: Int) -> Bool {
  every point: Name {
    readings_at(points, point).map(reading => sighting(reading)) == sightings(upload, point, count)
  }
}

// Whether a point has gained just the loop's readings, and kept those from every other loop.
spec fn is_extended(after: [Reading], before: [Reading], upload: Loop, point: Name) -> Bool {
  (every reading in after { reading.loop_id == upload.id or before.has(reading) })
    and from_loop(after, upload.id) == sightings(upload, point, upload.legs.size)
    and every id: Name {
      id == upload.id or from_loop(after, id) == from_loop(before, id)
    }
}

proof fn adding_a_loop(before: [Reading], added: [Reading], upload: Loop, point: Name) {
  require every reading in before { reading.loop_id != upload.id }
  require added.map(reading => sighting(reading)) == sightings(upload, point, upload.legs.size)
  claim is_extended(before + added, before, upload, point)

  prove every i in 0..added.size {
    sighting(added[i]) == sightings(upload, point, upload.legs.size)[i]
  }

  prove every reading in added { reading.loop_id == upload.id }
}

proof fn accepts_alike(
  uploads: [Loop],
  unreadable_ids: Set<Name>,
  pier_ids: Set<Name>,
  a: Map<Name, Marker>,
  b: Map<Name, Marker>,
  report_date: Date,
  tolerance: Tolerance,
) {
  require have_same_heights(a, b) and uploads.size > 0
  claim if accept(uploads, unreadable_ids, pier_ids, a, report_date, tolerance) returns points {
    accept(uploads, unreadable_ids, pier_ids, b, report_date, tolerance) returns others
      and identical(points, others)
  }

  claim if accept(uploads, unreadable_ids, pier_ids, a, report_date, tolerance) fails reason {
    accept(uploads, unreadable_ids, pier_ids, b, report_date, tolerance) fails other
      and identical(reason, other)
  }
}

// With the same loops and heights, two runs of `screen` agree after each pass of its loop.
proof fn passes_agree(
  a: Viaduct,
  b: Viaduct,
  a_markers: Map<Name, Marker>,
  b_markers: Map<Name, Marker>,
  report_date: Date,
  tolerance: Tolerance,
  passes: Int,
) {
  require differ_only_in_loads(a, b) and have_same_heights(a_markers, b_markers)
  claim if screen.given(a, a_markers, report_date, tolerance).reaches(passes)
      and screen.given(b, b_markers, report_date, tolerance).reaches(passes) {
    identical(
      screen.given(a, a_markers, report_date, tolerance).after(passes).screened,
      screen.given(b, b_markers, report_date, tolerance).after(passes).screened,
    )
  }

  prove every uploads: List<Loop> {
    every ids: Set<Name> {
      every pier_ids: Set<Name> {
        if uploads.size > 0
            and accept(uploads, ids, pier_ids, a_markers, report_date, tolerance) returns points {
          accept(uploads, ids, pier_ids, b_markers, report_date, tolerance) returns others
            and identical(points, others)
        }
      }
    }
  } by {
    accepts_alike(uploads, ids, pier_ids, a_markers, b_markers, report_date, tolerance)
  }

  prove every uploads: List<Loop> {
    every ids: Set<Name> {
      every pier_ids: Set<Name> {
        if uploads.size > 0
            and accept(uploads, ids, pier_ids, a_markers, report_date, tolerance) fails reason {
          accept(uploads, ids, pier_ids, b_markers, report_date, tolerance) fails other
            and identical(reason, other)
        }
      }
    }
  } by {
    // and likewise for a rejection
    accepts_alike(uploads, ids, pier_ids, a_markers, b_markers, report_date, tolerance)
  }

  if passes > 0 {
    passes_agree(a, b, a_markers, b_markers, report_date, tolerance, passes - 1)
  }
}
