// Writes a report for other programs to read. These types fix its shape.
import json { Json }
import time { Date }
import ./history { Observation }
import ./report { PierReport, Report }
import ./stability { Verdict }
import ./text_report
import ./units { Millimeters, Name }

data ReportJson {
  date: Date,
  piers: List<PierJson>,
  accepted_loops: Int,
  rejected_loops: List<RejectionJson>,
  unknown_points: List<Name>,
}

ReportJson is Json

data PierJson {
  id: Name,
  verdict: Verdict,
  last_load: Date?,
  surveys_since_load: Int,
  sunk_mm: Millimeters?,
  range_mm: Millimeters?,
  per_30_days_mm: Millimeters?,
  versus_previous_mm: Millimeters?,
  versus_next_mm: Millimeters?,
  history: List<ObservationJson>,
}

PierJson is Json { writes_null = true }

data ObservationJson is Json {
  date: Date,
  loop_id: Name,
  marker: Name,
  height_mm: Millimeters,
  sunk_mm: Millimeters,
}

data RejectionJson { id: Name?, reason: Text }
RejectionJson is Json { writes_null = true }

pub fn encode(report: Report) -> Text {
  json.encode(ReportJson {
    date: report.date,
    piers: report.piers.map(pier_json),
    accepted_loops: report.accepted_loops,
    rejected_loops: report.rejections.map(each => RejectionJson {
      id: each.loop_id,
      reason: text_report.explain(each.reason),
    }),
    unknown_points: report.unknown_points,
  }) + "\n"
}

fn pier_json(pier: PierReport) -> PierJson {
  PierJson {
    id: pier.id,
    verdict: pier.assessment.verdict,
    last_load: pier.latest_load,
    surveys_since_load: pier.assessment.days_observed.size,
    sunk_mm: pier.settlement,
    range_mm: pier.assessment.movement,
    per_30_days_mm: pier.rate,
    versus_previous_mm: pier.versus_previous,
    versus_next_mm: pier.versus_next,
    history: pier.history.observations.map(observation_json),
  }
}

fn observation_json(observation: Observation) -> ObservationJson {
  ObservationJson {
    date: observation.date(),
    loop_id: observation.reading.loop_id,
    marker: observation.reading.marker,
    height_mm: observation.height,
    sunk_mm: observation.sunk,
  }
}
