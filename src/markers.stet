// Works out a reference marker's height on a date from the revisions that were published for it.
import json { Json }
import time
import ./units { Height, Millimeters, Name }

// A survey measures the marker, which may really have moved since the one before. A clerical
// correction measures nothing: it replaces the figure that was written down for a survey.
pub type Kind = survey | clerical

// `surveyed` is the day of the survey that gave the height, even in a correction. When a revision
// was published is left out on purpose, since a height that changed on that day would look like
// movement.
pub data Revision { number: Int, kind: Kind, surveyed: time.Date, height: Height }
pub Revision is Json { height as "height_mm" }

pub type Marker { pub readonly revisions: List<Revision> }
  claim are_consistent(@revisions)

spec fn are_consistent(revisions: [Revision]) -> Bool {
  every revision in revisions {
    (every other in revisions { other.number != revision.number or other == revision })
      and any other in revisions {
        other.kind == :survey and other.surveyed == revision.surveyed
      }
  }
}

// Returns none if two different revisions share a number, or if one corrects a survey that was
// never published. Such a correction would act as a survey, and move every pier from its date on.
pub fn Marker.of(revisions: [Revision]) -> Marker? {
  claim (result is not none) == are_consistent(revisions)
  claim if result is some(marker) { marker.revisions == revisions }

  is_consistent = revisions.all(revision => {
    revisions.all(other => other.number != revision.number or other == revision)
      and revisions.any(other => other.kind == :survey and other.surveyed == revision.surveyed)
  })

  if is_consistent { Marker { revisions } } else { none }
}

// Whether this is the newest figure for the last survey on or before the date.
spec fn Marker.is_in_force(self, revision: Revision, date: time.Date) -> Bool {
  revision.surveyed <= date and every other in @revisions {
    if other.surveyed <= date {
      other.surveyed < revision.surveyed
        or (other.surveyed == revision.surveyed and other.number <= revision.number)
    }
  }
}

// Returns none if the marker hadn't been surveyed by then.
pub fn Marker.height_on(self, date: time.Date) -> Height? {
  claim (result is none) == every revision in @revisions { date < revision.surveyed }
  claim if result is some(height) {
    any revision in @revisions { @is_in_force(revision, date) and revision.height == height }
  }

  in_force = try @revisions
    .filter(revision => revision.surveyed <= date)
    .max_by(revision => (revision.surveyed, revision.number))
  in_force.height
}

pub spec fn Marker.was_last_surveyed_on(self, date: time.Date) -> Bool {
  (any revision in @revisions { revision.kind == :survey and revision.surveyed == date })
    and every revision in @revisions { revision.surveyed <= date }
}

// Returns none if it was never surveyed. A correction has its survey's date, so it adds none.
pub fn Marker.last_surveyed(self) -> time.Date? {
  claim if result is some(date) { @was_last_surveyed_on(date) } else { @revisions.is_empty() }

  @revisions.map(revision => revision.surveyed).max()
}

// How many units apart its heights on two dates are, or none unless it has both.
pub spec fn Marker.move_between(self, a: time.Date, b: time.Date) -> Int? {
  ((try @height_on(b)).units - (try @height_on(a)).units).abs()
}

// Returns the furthest that the marker has been, up or down, from its height on `start`, through
// `end`. It must have a height on `start`.
pub fn Marker.furthest_move(self, start: time.Date, end: time.Date) -> Millimeters {
  claim every day: time.Date {
    if start <= day <= end {
      @move_between(start, day) is some(move) and move <= result.units
    }
  }

  claim result >= 0
  claim result == 0 or any day: time.Date {
    start <= day <= end and @move_between(start, day) == result.units
  }

  from = @height_on(start) else panic("the marker has a height at the start")
  later = @revisions.filter(revision => start < revision.surveyed <= end)
  by_survey = later.group_by(revision => revision.surveyed)
  var furthest: Millimeters = 0
  for surveyed, figures in by_survey {
    invariant furthest >= 0 and every revision in later {
      if not _rest.has(revision.surveyed) {
        @move_between(start, revision.surveyed) is some(move) and move <= furthest.units
      }
    }

    invariant furthest == 0
      or any revision in later { @move_between(start, revision.surveyed) == furthest.units }

    newest = figures.max_by(revision => revision.number) else panic("a survey has a figure")
    prove later.has(newest) and newest.surveyed == surveyed
    prove @is_in_force(newest, surveyed)
    prove @height_on(surveyed) == newest.height
    furthest = max(furthest, (newest.height - from).abs())
  }

  prove every day: time.Date {
    if start <= day <= end {
      @height_on(day) == from
        or any revision in later { @height_on(day) == @height_on(revision.surveyed) }
    }
  } by {
    a_height_comes_from_a_survey(self, start, day)
  }

  furthest
}

proof fn a_height_comes_from_a_survey(marker: Marker, start: time.Date, day: time.Date) {
  require start <= day
  claim marker.height_on(day) == marker.height_on(start) or any revision in marker.revisions {
    start < revision.surveyed <= day
      and marker.height_on(day) == marker.height_on(revision.surveyed)
  }
}

// Whether the marker was surveyed by both dates or by neither, for each of its surveys.
pub spec fn Marker.has_no_survey_between(self, a: time.Date, b: time.Date) -> Bool {
  every revision in @revisions {
    if revision.kind == :survey { (revision.surveyed <= a) == (revision.surveyed <= b) }
  }
}

// Whatever corrections are published, a marker's height changes only on the day of a survey.
pub proof fn only_a_survey_moves_a_marker(marker: Marker, a: time.Date, b: time.Date) {
  require marker.has_no_survey_between(a, b)
  claim marker.height_on(a) == marker.height_on(b)
}

// Whether this is a clerical correction, and the newest figure for its survey.
pub spec fn Marker.is_corrected_by(self, correction: Revision) -> Bool {
  correction.kind == :clerical and @revisions.has(correction) and every other in @revisions {
    if other.surveyed == correction.surveyed { other.number <= correction.number }
  }
}

// What would have been published had that survey's figure been right from the start.
pub spec fn Marker.revisions_if_right(self, correction: Revision) -> [Revision] {
  @revisions.filter(each => each != correction).map(each => {
    if each.surveyed == correction.surveyed {
      Revision { ..each, height: correction.height }
    } else {
      each
    }
  })
}

pub proof fn a_correction_gives_the_right_heights(
  corrected: Marker,
  right: Marker,
  correction: Revision,
  date: time.Date,
) {
  require corrected.is_corrected_by(correction)
  require right.revisions == corrected.revisions_if_right(correction)
  claim corrected.height_on(date) == right.height_on(date)
}

pub proof fn a_correction_keeps_the_last_survey(
  corrected: Marker,
  right: Marker,
  correction: Revision,
  date: time.Date,
) {
  require corrected.is_corrected_by(correction)
  require right.revisions == corrected.revisions_if_right(correction)
  claim corrected.was_last_surveyed_on(date) == right.was_last_surveyed_on(date)
}

// Whether each marker that both have was last surveyed on the same date in both.
pub spec fn have_same_last_surveys(a: Map<Name, Marker>, b: Map<Name, Marker>) -> Bool {
  every name: Name {
    every date: time.Date {
      if a.has(name) and b.has(name) {
        a[name].was_last_surveyed_on(date) == b[name].was_last_surveyed_on(date)
      }
    }
  }
}

// Whether both have the same markers, with the same heights on every date.
pub spec fn have_same_heights(a: Map<Name, Marker>, b: Map<Name, Marker>) -> Bool {
  every name: Name {
    a.has(name) == b.has(name) and every date: time.Date {
      if a.has(name) { a[name].height_on(date) == b[name].height_on(date) }
    }
  }
}
