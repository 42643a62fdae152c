// Decides which of the uploaded loops can be used, and turns those into readings of each point.
part screening_proofs

import json { Json }
import time { Date }
import ./history { Reading }
import ./leveling { Fault, Loop, Tolerance }
import ./markers { Marker, have_same_heights }
import ./units { Millimeters, Name }

// `loads` has no default, since a pier whose loads were left out could pass for a stable one.
pub data Pier { id: Name, loads: List<Date> }
pub Pier is Json

// What the survey server holds. The piers are in their order along the line.
pub data Surveys { piers: List<Pier>, loops: List<Loop>, unreadable: List<Rejection> = [] }

pub spec fn differ_only_in_loads(a: Surveys, b: Surveys) -> Bool {
  a.loops == b.loops
    and a.unreadable == b.unreadable
    and a.piers.map(pier => pier.id) == b.piers.map(pier => pier.id)
}

// Adds a load to every pier, if one is given. A pier keeps its own loads, since one may be later.
pub fn Surveys.with_load(take self, load: Date?) -> Surveys {
  claim differ_only_in_loads(self, result)
  claim every i, pier in @piers {
    result.piers[i].loads == if load is some(given) { pier.loads + [given] } else { pier.loads }
  }

  date = load else return self
  Surveys { ..self, piers: @piers.map(pier => Pier { ..pier, loads: pier.loads + [date] }) }
}

pub type Reason =
  | unreadable(why: Text)
  | conflicting_uploads
  | after_report_date
  | no_marker_height(marker: Name)
  | marker_is_a_pier(marker: Name)
  | faulty(Fault)

pub data Rejection { loop_id: Name?, reason: Reason }

pub type SortedLoops {
  readings: Map<Name, List<Reading>> = Map(),  // by point
  pub readonly accepted: Size = 0,
  pub readonly rejections: List<Rejection> = [],
  rejected_visits: Map<Name, List<Date>> = Map(),  // by point
}

pub fn SortedLoops.readings_of(self, point: Name) -> [Reading] {
  if @readings.get(point) is some(readings) { readings } else { [] }
}

// Returns the dates of the rejected loops that went to the point.
pub fn SortedLoops.rejected_visits_to(self, point: Name) -> [Date] {
  if @rejected_visits.get(point) is some(dates) { dates } else { [] }
}

// Whether the loop is to be used in a report for this date.
pub spec fn Surveys.accepts(
  self,
  survey: Loop,
  markers: Map<Name, Marker>,
  date: Date,
  tolerance: Tolerance,
) -> Bool {
  opaque
  (every other in @loops { other.id != survey.id or other == survey })
    and (every other in @unreadable { other.loop_id != survey.id })
    and survey.date <= date
    and leveling.closes(survey, tolerance)
    and markers.get(survey.marker) is some(marker)
    and marker.height_on(survey.date) is not none
    and every pier in @piers { pier.id != survey.marker }
}

// A reading whose height has no limit, so that a claim can work one out.
pub spec data Sighting { date: Date, loop_id: Name, marker: Name, above_marker: Int }

pub spec fn sighting(reading: Reading) -> Sighting {
  Sighting {
    date: reading.date,
    loop_id: reading.loop_id,
    marker: reading.marker,
    above_marker: reading.above_marker.units,
  }
}

// What the loop's first `count` legs say of a point, in order, once they're adjusted. They say
// nothing of the loop's own marker.
pub spec fn sightings(survey: Loop, point: Name, count: Int) -> [Sighting] {
  claim every each in result {
    each.date == survey.date and each.loop_id == survey.id and each.marker == survey.marker
  }

  claim if result.size > 0 {
    point != survey.marker and any leg in survey.legs { leg.to == point }
  }

  claim if 0 <= count <= survey.legs.size and point != survey.marker {
    every at in 0..count { survey.legs[at].to != point or result.size > 0 }
  }

  if not 0 < count <= survey.legs.size or point == survey.marker { return [] }
  earlier = sightings(survey, point, count - 1)
  if survey.legs[count - 1].to != point { return earlier }
  above_marker = leveling.height_after(survey.legs, count)
  earlier
    + [Sighting { date: survey.date, loop_id: survey.id, marker: survey.marker, above_marker }]
}

// The readings that came from the loop with this id, in order.
pub spec fn from_loop(readings: [Reading], id: Name) -> [Sighting] {
  readings.filter(reading => reading.loop_id == id).map(reading => sighting(reading))
}

// Whether these are all that the accepted loops say of the point, each once, and nothing else.
pub spec fn Surveys.give_readings(
  self,
  readings: [Reading],
  point: Name,
  markers: Map<Name, Marker>,
  date: Date,
  tolerance: Tolerance,
) -> Bool {
  (every reading in readings {
    any survey in @loops {
      survey.id == reading.loop_id and @accepts(survey, markers, date, tolerance)
    }
  })
    and every survey in @loops {
      if @accepts(survey, markers, date, tolerance) {
        from_loop(readings, survey.id) == sightings(survey, point, survey.legs.size)
      }
    }
}

// `markers` must have the marker of every loop.
pub fn sort_out(
  surveys: Surveys,
  markers: Map<Name, Marker>,
  date: Date,
  tolerance: Tolerance,
) -> SortedLoops {
  // Every point gets just the accepted loops' readings, and just the other loops are rejected.
  claim every point: Name {
    surveys.give_readings(result.readings_of(point), point, markers, date, tolerance)
  }

  claim every survey in surveys.loops {
    result.rejections.any(each => each.loop_id == survey.id)
      == not surveys.accepts(survey, markers, date, tolerance)
  }

  // A point's rejected visits are the dates of just those other loops that went to it.
  claim every point: Name {
    every day: Date {
      result.rejected_visits_to(point).has(day) == any survey in surveys.loops {
        survey.date == day
          and survey.visits(point)
          and not surveys.accepts(survey, markers, date, tolerance)
      }
    }
  }

  unreadable_ids = Set.of(surveys.unreadable.filter_map(each => each.loop_id))
  pier_ids = Set.of(surveys.piers.map(pier => pier.id))
  prove every name: Name {
    pier_ids.has(name) == surveys.piers.any(pier => pier.id == name)
  }

  var sorted = SortedLoops {}
  by_id = surveys.loops.group_by(survey => survey.id)
  for loop_id, uploads in by_id {
    // The claims hold of the ids that are done, and the others have left no trace.
    invariant every survey in surveys.loops {
      sorted.rejections.any(each => each.loop_id == survey.id)
        == (not _rest.has(survey.id) and not surveys.accepts(survey, markers, date, tolerance))
    }

    invariant every point: Name {
      every reading in sorted.readings_of(point) {
        not _rest.has(reading.loop_id) and any survey in surveys.loops {
          survey.id == reading.loop_id and surveys.accepts(survey, markers, date, tolerance)
        }
      }
    }

    invariant every point: Name {
      every survey in surveys.loops {
        if not _rest.has(survey.id) and surveys.accepts(survey, markers, date, tolerance) {
          from_loop(sorted.readings_of(point), survey.id)
            == sightings(survey, point, survey.legs.size)
        }
      }
    }

    invariant every point: Name {
      every day in sorted.rejected_visits_to(point) {
        any survey in surveys.loops {
          survey.date == day
            and survey.visits(point)
            and not surveys.accepts(survey, markers, date, tolerance)
        }
      }
    }

    invariant every point: Name {
      every survey in surveys.loops {
        if not _rest.has(survey.id)
            and survey.visits(point)
            and not surveys.accepts(survey, markers, date, tolerance) {
          sorted.rejected_visits_to(point).has(survey.date)
        }
      }
    }

    prove uploads[0].id == loop_id and surveys.loops.has(uploads[0])
    prove every survey in surveys.loops {
      if survey.id == loop_id {
        surveys.accepts(survey, markers, date, tolerance)
          == are_usable(uploads, unreadable_ids, pier_ids, markers, date, tolerance)
      }
    } by {
      uploads_stand_for_their_id(
        surveys, survey, uploads, unreadable_ids, pier_ids, markers, date, tolerance,
      )
    }

    points = accept(uploads, unreadable_ids, pier_ids, markers, date, tolerance) catch reason {
      prove every survey in uploads {
        surveys.loops.has(survey) and not surveys.accepts(survey, markers, date, tolerance)
      }

      prove every survey in surveys.loops { survey.id != loop_id or uploads.has(survey) }
      sorted.rejections.push(Rejection { loop_id, reason })
      sorted.add_rejected_visits(uploads)
      continue
    }

    spec before = sorted
    spec added = points
    sorted.add_loop(points)
    prove every point: Name {
      is_extended(sorted.readings_of(point), before.readings_of(point), uploads[0], point)
    } by {
      adding_a_loop(before.readings_of(point), readings_at(added, point), uploads[0], point)
    }
  }

  sorted
}

fn SortedLoops.add_loop(edit self, take points: List<(Name, Reading)>) {
  claim @accepted == old @accepted + 1 and @rejections == old @rejections
  claim identical(@rejected_visits, old @rejected_visits)
  claim every point: Name {
    @readings_of(point) == (old self).readings_of(point) + readings_at(old points, point)
  }

  @accepted += 1
  for at, (point, reading) in take points {
    invariant every other: Name {
      @readings_of(other) == (old self).readings_of(other) + readings_at((old points)[..at], other)
    }

    @readings.get_or_insert(point, []).push(reading)
  }
}

fn SortedLoops.add_rejected_visits(edit self, uploads: [Loop]) {
  claim identical(self, SortedLoops { ..old self, rejected_visits: @rejected_visits })
  claim every point: Name {
    every day: Date {
      @rejected_visits_to(point).has(day)
        == ((old self).rejected_visits_to(point).has(day) or has_visit(uploads, point, day))
    }
  }

  for done, survey in uploads {
    invariant every point: Name {
      every day: Date {
        @rejected_visits_to(point).has(day)
          == ((old self).rejected_visits_to(point).has(day)
            or has_visit(uploads[..done], point, day))
      }
    }

    spec before = self
    for at, leg in survey.legs {
      invariant every point: Name {
        every day: Date {
          @rejected_visits_to(point).has(day)
            == (before.rejected_visits_to(point).has(day)
              or (day == survey.date
                and point != survey.marker
                and any i in 0..at { survey.legs[i].to == point }))
        }
      }

      if leg.to is some(point) and point != survey.marker {
        @rejected_visits.get_or_insert(point, []).push(survey.date)
      }
    }
  }
}

// Returns the readings that the uploads with one id give, or fails with the reason to reject them.
fn accept(
  uploads: [Loop],
  unreadable_ids: Set<Name>,
  pier_ids: Set<Name>,
  markers: Map<Name, Marker>,
  date: Date,
  tolerance: Tolerance,
) -> List<(Name, Reading)> {
  require uploads.size > 0
  claim if succeeds {
    every upload in uploads { leveling.closes(upload, tolerance) }
  }

  claim succeeds == are_usable(uploads, unreadable_ids, pier_ids, markers, date, tolerance)
  claim if succeeds { are_readings_of(result, uploads[0], uploads[0].legs.size) }

  survey = uploads[0]
  if uploads.any(other => other != survey) or unreadable_ids.has(survey.id) {
    fail Reason.conflicting_uploads
  }

  if survey.date > date { fail Reason.after_report_date }
  rises = survey.adjust(tolerance) catch fault { fail Reason.faulty(fault) }
  if markers[survey.marker].height_on(survey.date) is none {
    fail Reason.no_marker_height(survey.marker)
  }

  // A pier is what's being tested, so it can't be the reference.
  if pier_ids.has(survey.marker) { fail Reason.marker_is_a_pier(survey.marker) }

  readings_along(survey, rises)
}

fn readings_along(survey: Loop, rises: [Millimeters]) -> List<(Name, Reading)> {
  proved require rises.size == survey.legs.size
  proved require every count in 0..=rises.size {
    rises[..count].sum(rise => rise.units) == leveling.height_after(survey.legs, count)
  }

  claim are_readings_of(result, survey, survey.legs.size)

  var points = List<(Name, Reading)>(), above_marker: Millimeters = 0
  for at, leg in survey.legs {
    invariant above_marker.units == rises[..at].sum(rise => rise.units)
    invariant are_readings_of(points, survey, at)

    above_marker += rises[at]
    if leg.to is some(point) and point != survey.marker {
      reading = Reading {
        date: survey.date,
        loop_id: survey.id,
        marker: survey.marker,
        above_marker,
      }

      points.push((point, reading))
    }
  }

  points
}

// Screening depends on nothing about a marker but its heights.
pub proof fn same_heights_give_same_screening(
  surveys: Surveys,
  a: Map<Name, Marker>,
  b: Map<Name, Marker>,
  date: Date,
  tolerance: Tolerance,
) {
  require have_same_heights(a, b)
  claim if sort_out(surveys, a, date, tolerance) returns by_a {
    if sort_out(surveys, b, date, tolerance) returns by_b { identical(by_a, by_b) }
  }

  passes_agree(surveys, a, b, date, tolerance, sort_out.given(surveys, a, date, tolerance).passes())
}

// Nor does it depend on the piers' loads.
pub proof fn loads_change_no_screening(
  a: Surveys,
  b: Surveys,
  markers: Map<Name, Marker>,
  date: Date,
  tolerance: Tolerance,
) {
  require differ_only_in_loads(a, b)
  claim if sort_out(a, markers, date, tolerance) returns by_a {
    if sort_out(b, markers, date, tolerance) returns by_b { identical(by_a, by_b) }
  }

  passes = sort_out.given(a, markers, date, tolerance).passes()
  passes_ignore_loads(a, b, markers, date, tolerance, passes)
}
