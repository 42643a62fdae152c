// Decides which of the uploaded loops can be used, and turns those into readings of each point.
part screening_proofs

import json { Json }
import time { Date }
import ./history { Reading }
import ./leveling { Fault, Loop, Tolerance }
import ./markers { Marker, have_same_heights }
import ./units { Millimeters, Name }

// `loads` has no default, since a pier whose loads were left out could pass for a stable one.
pub data Pier { id: Name, loads: List<Date> }
pub Pier is Json

// What the survey server holds of one viaduct. The piers are in their order along the line.
pub data Viaduct { piers: List<Pier>, loops: List<Loop>, unreadable: List<Rejection> = [] }

pub spec fn differ_only_in_loads(a: Viaduct, b: Viaduct) -> Bool {
  a.loops == b.loops
    and a.unreadable == b.unreadable
    and a.piers.map(pier => pier.id) == b.piers.map(pier => pier.id)
}

// Adds a load to every pier, if one is given. A pier keeps its own loads, since one may be later.
pub fn Viaduct.with_load(take self, given_load: Date?) -> Viaduct {
  claim differ_only_in_loads(self, result)
  claim every i, pier in @piers {
    result.piers[i].loads
      == if given_load is some(given) { pier.loads + [given] } else { pier.loads }
  }

  date = given_load else return self
  Viaduct { ..self, piers: @piers.map(pier => Pier { ..pier, loads: pier.loads + [date] }) }
}

pub type Reason =
  | unreadable(why: Text)
  | conflicting_uploads
  | after_report_date
  | no_marker_height(marker: Name)
  | marker_is_a_pier(marker: Name)
  | faulty(Fault)

// These words follow the loop's id, both in the table and in JSON.
pub fn Reason.explain(self) -> Text {
  match self {
    :unreadable(why) => "can't be read: {why}"
    :conflicting_uploads => "different loops were uploaded with this id"
    :after_report_date => "is dated after the report"
    :no_marker_height(marker) => "marker {marker} has no published height for that date"
    :marker_is_a_pier(marker) => "its marker {marker} is one of the piers"
    :faulty(:not_a_loop) => "doesn't go out and back to its marker"
    :faulty(:misclosed(error, allowed)) =>
      "misses its starting height by {error} mm, and {allowed} mm is allowed"
    :faulty(:run_misclosed(error, allowed, last_leg)) =>
      "misses its starting height by {error} mm at leg {last_leg}, and {allowed} mm is allowed"
  }
}

pub data Rejection { loop_id: Name?, reason: Reason }

pub type ScreenedLoops {
  readings: Map<Name, List<Reading>> = Map(),  // by point
  pub readonly accepted: Size = 0,
  pub readonly rejections: List<Rejection> = [],
  rejected_visits: Map<Name, List<Date>> = Map(),  // by point
}

pub fn ScreenedLoops.readings_of(self, point: Name) -> [Reading] {
  if @readings.get(point) is some(readings) { readings } else { [] }
}

// Returns the dates of the rejected loops that went to the point.
pub fn ScreenedLoops.rejected_visits_to(self, point: Name) -> [Date] {
  if @rejected_visits.get(point) is some(dates) { dates } else { [] }
}

// Whether the loop is to be used in a report for this date.
pub spec fn Viaduct.accepts(
  self,
  upload: Loop,
  markers: Map<Name, Marker>,
  report_date: Date,
  tolerance: Tolerance,
) -> Bool {
  opaque
  (every other in @loops { other.id != upload.id or other == upload })
    and (every other in @unreadable { other.loop_id != upload.id })
    and upload.date <= report_date
    and leveling.closes(upload, tolerance)
    and markers.get(upload.marker) is some(marker)
    and marker.height_on(upload.date) is not none
    and every pier in @piers { pier.id != upload.marker }
}

// A reading whose height has no limit, so that a claim can work one out.
pub spec data Sighting { date: Date, loop_id: Name, marker: Name, above_marker: Int }

pub spec fn sighting(reading: Reading) -> Sighting {
  Sighting {
    date: reading.date,
    loop_id: reading.loop_id,
    marker: reading.marker,
    above_marker: reading.above_marker.units,
  }
}

// What the loop's first `count` legs say of a point, in order, once they're adjusted. They say
// nothing of the loop's own marker.
pub spec fn sightings(upload: Loop, point: Name, count: Int) -> [Sighting] {
  claim every each in result {
    each.date == upload.date and each.loop_id == upload.id and each.marker == upload.marker
  }

  claim if result.size > 0 {
    point != upload.marker and any leg in upload.legs { leg.to == point }
  }

  claim if 0 <= count <= upload.legs.size and point != upload.marker {
    every at in 0..count { upload.legs[at].to != point or result.size > 0 }
  }

  if not 0 < count <= upload.legs.size or point == upload.marker { return [] }
  earlier = sightings(upload, point, count - 1)
  if upload.legs[count - 1].to != point { return earlier }
  above_marker = leveling.height_after(upload.legs, count)
  earlier
    + [Sighting { date: upload.date, loop_id: upload.id, marker: upload.marker, above_marker }]
}

// The readings that came from the loop with this id, in order.
pub spec fn from_loop(readings: [Reading], id: Name) -> [Sighting] {
  readings.filter(reading => reading.loop_id == id).map(reading => sighting(reading))
}

// Whether these are all that the accepted loops say of the point, each once, and nothing else.
pub spec fn Viaduct.give_readings(
  self,
  readings: [Reading],
  point: Name,
  markers: Map<Name, Marker>,
  report_date: Date,
  tolerance: Tolerance,
) -> Bool {
  (every reading in readings {
    any upload in @loops {
      upload.id == reading.loop_id and @accepts(upload, markers, report_date, tolerance)
    }
  })
    and every upload in @loops {
      if @accepts(upload, markers, report_date, tolerance) {
        from_loop(readings, upload.id) == sightings(upload, point, upload.legs.size)
      }
    }
}

// `markers` must have the marker of every loop.
pub fn screen(
  viaduct: Viaduct,
  markers: Map<Name, Marker>,
  report_date: Date,
  tolerance: Tolerance,
) -> ScreenedLoops {
  // Every point gets just the accepted loops' readings, and just the other loops are rejected.
  claim every point: Name {
    viaduct.give_readings(result.readings_of(point), point, markers, report_date, tolerance)
  }

  claim every upload in viaduct.loops {
    result.rejections.any(each => each.loop_id == upload.id)
      == not viaduct.accepts(upload, markers, report_date, tolerance)
  }

  // A point's rejected visits are the dates of just those other loops that went to it.
  claim every point: Name {
    every day: Date {
      result.rejected_visits_to(point).has(day) == any upload in viaduct.loops {
        upload.date == day
          and upload.visits(point)
          and not viaduct.accepts(upload, markers, report_date, tolerance)
      }
    }
  }

  unreadable_ids = Set.of(viaduct.unreadable.filter_map(each => each.loop_id))
  pier_ids = Set.of(viaduct.piers.map(pier => pier.id))
  prove every name: Name {
    pier_ids.has(name) == viaduct.piers.any(pier => pier.id == name)
  }

  var screened = ScreenedLoops {}
  by_id = viaduct.loops.group_by(upload => upload.id)
  for loop_id, uploads in by_id {
    // The claims hold of the ids that are done, and the others have left no trace.
    invariant every upload in viaduct.loops {
      screened.rejections.any(each => each.loop_id == upload.id)
        == (not _rest.has(upload.id)
          and not viaduct.accepts(upload, markers, report_date, tolerance))
    }

    invariant every point: Name {
      every reading in screened.readings_of(point) {
        not _rest.has(reading.loop_id) and any upload in viaduct.loops {
          upload.id == reading.loop_id and viaduct.accepts(upload, markers, report_date, tolerance)
        }
      }
    }

    invariant every point: Name {
      every upload in viaduct.loops {
        if not _rest.has(upload.id) and viaduct.accepts(upload, markers, report_date, tolerance) {
          from_loop(screened.readings_of(point), upload.id)
            == sightings(upload, point, upload.legs.size)
        }
      }
    }

    invariant every point: Name {
      every day in screened.rejected_visits_to(point) {
        any upload in viaduct.loops {
          upload.date == day
            and upload.visits(point)
            and not viaduct.accepts(upload, markers, report_date, tolerance)
        }
      }
    }

    invariant every point: Name {
      every upload in viaduct.loops {
        if not _rest.has(upload.id)
            and upload.visits(point)
            and not viaduct.accepts(upload, markers, report_date, tolerance) {
          screened.rejected_visits_to(point).has(upload.date)
        }
      }
    }

    prove uploads[0].id == loop_id and viaduct.loops.has(uploads[0])
    prove every upload in viaduct.loops {
      if upload.id == loop_id {
        viaduct.accepts(upload, markers, report_date, tolerance)
          == are_usable(uploads, unreadable_ids, pier_ids, markers, report_date, tolerance)
      }
    } by {
      uploads_stand_for_their_id(
        viaduct, upload, uploads, unreadable_ids, pier_ids, markers, report_date, tolerance,
      )
    }

    points = accept(
      uploads, unreadable_ids, pier_ids, markers, report_date, tolerance,
    ) catch reason {
      prove every upload in uploads {
        viaduct.loops.has(upload) and not viaduct.accepts(upload, markers, report_date, tolerance)
      }

      prove every upload in viaduct.loops { upload.id != loop_id or uploads.has(upload) }
      screened.rejections.push(Rejection { loop_id, reason })
      screened.add_rejected_visits(uploads)
      continue
    }

    spec before = screened
    spec added = points
    screened.add_loop(points)
    prove every point: Name {
      is_extended(screened.readings_of(point), before.readings_of(point), uploads[0], point)
    } by {
      adding_a_loop(before.readings_of(point), readings_at(added, point), uploads[0], point)
    }
  }

  screened
}

fn ScreenedLoops.add_loop(edit self, take points: List<(Name, Reading)>) {
  claim @accepted == old @accepted + 1 and @rejections == old @rejections
  claim identical(@rejected_visits, old @rejected_visits)
  claim every point: Name {
    @readings_of(point) == (old self).readings_of(point) + readings_at(old points, point)
  }

  @accepted += 1
  for at, (point, reading) in take points {
    invariant every other: Name {
      @readings_of(other) == (old self).readings_of(other) + readings_at((old points)[..at], other)
    }

    @readings.get_or_insert(point, []).push(reading)
  }
}

fn ScreenedLoops.add_rejected_visits(edit self, uploads: [Loop]) {
  claim identical(self, ScreenedLoops { ..old self, rejected_visits: @rejected_visits })
  claim every point: Name {
    every day: Date {
      @rejected_visits_to(point).has(day)
        == ((old self).rejected_visits_to(point).has(day) or has_visit(uploads, point, day))
    }
  }

  for done, upload in uploads {
    invariant every point: Name {
      every day: Date {
        @rejected_visits_to(point).has(day)
          == ((old self).rejected_visits_to(point).has(day)
            or has_visit(uploads[..done], point, day))
      }
    }

    spec before = self
    for at, leg in upload.legs {
      invariant every point: Name {
        every day: Date {
          @rejected_visits_to(point).has(day)
            == (before.rejected_visits_to(point).has(day)
              or (day == upload.date
                and point != upload.marker
                and any i in 0..at { upload.legs[i].to == point }))
        }
      }

      if leg.to is some(point) and point != upload.marker {
        @rejected_visits.get_or_insert(point, []).push(upload.date)
      }
    }
  }
}

// Returns the readings that the uploads with one id give, or fails with the reason to reject them.
fn accept(
  uploads: [Loop],
  unreadable_ids: Set<Name>,
  pier_ids: Set<Name>,
  markers: Map<Name, Marker>,
  report_date: Date,
  tolerance: Tolerance,
) -> List<(Name, Reading)> {
  require uploads.size > 0
  claim succeeds == are_usable(uploads, unreadable_ids, pier_ids, markers, report_date, tolerance)
  claim if succeeds { are_readings_of(result, uploads[0], uploads[0].legs.size) }

  upload = uploads[0]
  if uploads.any(other => other != upload) or unreadable_ids.has(upload.id) {
    fail Reason.conflicting_uploads
  }

  if upload.date > report_date { fail Reason.after_report_date }
  rises = upload.adjust(tolerance) catch fault { fail Reason.faulty(fault) }
  if markers[upload.marker].height_on(upload.date) is none {
    fail Reason.no_marker_height(upload.marker)
  }

  // A pier is what's being tested, so it can't be the reference.
  if pier_ids.has(upload.marker) { fail Reason.marker_is_a_pier(upload.marker) }

  readings_along(upload, rises)
}

fn readings_along(upload: Loop, rises: [Millimeters]) -> List<(Name, Reading)> {
  proved require rises.size == upload.legs.size
  proved require every count in 0..=rises.size {
    rises[..count].sum(rise => rise.units) == leveling.height_after(upload.legs, count)
  }

  claim are_readings_of(result, upload, upload.legs.size)

  var points = List<(Name, Reading)>(), above_marker: Millimeters = 0
  for at, leg in upload.legs {
    invariant above_marker.units == rises[..at].sum(rise => rise.units)
    invariant are_readings_of(points, upload, at)

    above_marker += rises[at]
    if leg.to is some(point) and point != upload.marker {
      reading = Reading {
        date: upload.date,
        loop_id: upload.id,
        marker: upload.marker,
        above_marker,
      }

      points.push((point, reading))
    }
  }

  points
}

// Screening depends on nothing about a marker but its heights, and not on the piers' loads.
pub proof fn same_loops_and_heights_give_same_screening(
  a: Viaduct,
  b: Viaduct,
  a_markers: Map<Name, Marker>,
  b_markers: Map<Name, Marker>,
  report_date: Date,
  tolerance: Tolerance,
) {
  require differ_only_in_loads(a, b) and have_same_heights(a_markers, b_markers)
  claim if screen(a, a_markers, report_date, tolerance) returns by_a {
    if screen(b, b_markers, report_date, tolerance) returns by_b { identical(by_a, by_b) }
  }

  passes = screen.given(a, a_markers, report_date, tolerance).passes()
  passes_agree(a, b, a_markers, b_markers, report_date, tolerance, passes)
}
