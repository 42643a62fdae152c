// Decides which of the uploaded loops can be used, and turns those into readings of each point.
import json { Json }
import time { Date }
import ./history { Reading }
import ./leveling { Fault, Loop, Tolerance }
import ./markers { Marker }
import ./units { Millimeters, Name }

// `loads` has no default, since a pier whose loads were left out could pass for a stable one.
pub data Pier { id: Name, loads: List<Date> }
pub Pier is Json

// What the survey server holds. The piers are in their order along the line.
pub data Surveys { piers: List<Pier>, loops: List<Loop>, unreadable: List<Rejection> = [] }

pub type Reason =
  | unreadable(why: Text)
  | conflicting_uploads
  | after_report_date
  | no_marker_height(marker: Name)
  | faulty(Fault)

pub data Rejection { loop_id: Name?, reason: Reason }

pub type SortedLoops {
  pub readonly readings: Map<Name, List<Reading>> = Map(),  // by point
  pub readonly accepted: Size = 0,
  pub readonly rejections: List<Rejection> = [],
}

pub fn SortedLoops.readings_of(self, point: Name) -> [Reading] {
  if @readings.get(point) is some(readings) { readings } else { [] }
}

pub fn sort_out(
  surveys: Surveys,
  markers: Map<Name, Marker>,
  date: Date,
  tolerance: Tolerance,
) -> SortedLoops {
  unreadable_ids = Set.of(surveys.unreadable.filter_map(each => each.loop_id))
  var sorted = SortedLoops {}
  for loop_id, uploads in surveys.loops.group_by(survey => survey.id) {
    points = accept(uploads, unreadable_ids, markers, date, tolerance) catch reason {
      sorted.rejections.push(Rejection { loop_id, reason })
      continue
    }

    sorted.accepted += 1
    for (point, reading) in take points { sorted.readings.get_or_insert(point, []).push(reading) }
  }

  sorted
}

// Returns the readings that the uploads with one id give, or fails with the reason to reject them.
fn accept(
  uploads: [Loop],
  unreadable_ids: Set<Name>,
  markers: Map<Name, Marker>,
  date: Date,
  tolerance: Tolerance,
) -> List<(Name, Reading)> {
  require uploads.size > 0
  claim if succeeds {
    every upload in uploads { leveling.closes(upload, tolerance) }
  }

  survey = uploads[0]
  if uploads.any(other => other != survey) or unreadable_ids.has(survey.id) {
    fail Reason.conflicting_uploads
  }

  if survey.date > date { fail Reason.after_report_date }
  rises = survey.adjust(tolerance) catch fault { fail Reason.faulty(fault) }
  if markers[survey.marker].height_on(survey.date) is none {
    fail Reason.no_marker_height(survey.marker)
  }

  var points = List<(Name, Reading)>(), above_marker: Millimeters = 0
  for at, leg in survey.legs {
    above_marker += rises[at]

    // A pier that serves as the loop's marker isn't observed by it, and would never seem to move.
    if leg.to is some(point) and point != survey.marker {
      reading = Reading {
        date: survey.date,
        loop_id: survey.id,
        marker: survey.marker,
        above_marker,
      }

      points.push((point, reading))
    }
  }

  points
}
