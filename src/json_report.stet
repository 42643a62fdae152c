// Writes a report for other programs to read. These types fix its shape.
import json { Json }
import time { Date }
import ./forecast { Forecast }
import ./history { Observation }
import ./report { PierReport, Report }
import ./stability { Verdict }
import ./track { Span, SpanVerdict, Track }
import ./units { Millimeters, Name }

data ReportJson {
  date: Date,
  loaded: Date?,  // left out without --loaded
  piers: List<PierJson>,
  spans: List<SpanJson>?,  // this and the next are left out without --track
  ready_stretches: List<StretchJson>?,
  accepted_loops: Int,
  rejected_loops: List<RejectionJson>,
  unknown_points: List<Name>,
  later_marker_surveys: List<MarkerSurveyJson>,
}

ReportJson is Json

data PierJson {
  id: Name,
  verdict: Verdict,
  last_load: Date?,
  surveys_since_load: Int,
  sunk_mm: Millimeters?,
  range_mm: Millimeters?,
  per_30_days_mm: Millimeters?,
  versus_previous_mm: Millimeters?,
  versus_next_mm: Millimeters?,
  to_come_mm: Millimeters??,  // this and the next two are left out without --track
  done_percent: Int??,
  scatter_mm: Millimeters??,
  history: List<ObservationJson>,
}

PierJson is Json { writes_null = true }

data ObservationJson is Json {
  date: Date,
  loop_id: Name,
  marker: Name,
  height_mm: Millimeters,
  sunk_mm: Millimeters,
}

data SpanJson { from: Name, to: Name, verdict: SpanVerdict, apart_mm: Millimeters? }
SpanJson is Json { writes_null = true }

data StretchJson is Json { from: Name, to: Name }

data RejectionJson { id: Name?, reason: Text }
RejectionJson is Json { writes_null = true }

data MarkerSurveyJson is Json { marker: Name, surveyed: Date }

pub fn encode(report: Report, track: Track?, given_load: Date?) -> Text {
  json.encode(ReportJson {
    date: report.date,
    loaded: given_load,
    piers: List.filled_by(
      report.piers.size,
      at => pier_json(report.piers[at], track.map(plan => plan.forecasts[at])),
    ),
    spans: track.map(plan => plan.spans.map(span_json)),
    ready_stretches: track.map(plan => plan.ready_stretches.map(each => StretchJson {
      from: report.piers[each.first].id,
      to: report.piers[each.last].id,
    })),
    accepted_loops: report.accepted_loops,
    rejected_loops: report.rejections.map(each => RejectionJson {
      id: each.loop_id,
      reason: each.reason.explain(),
    }),
    unknown_points: report.ignored_points,
    later_marker_surveys: report.later_marker_surveys.map(each => MarkerSurveyJson {
      marker: each.marker,
      surveyed: each.surveyed,
    }),
  }) + "\n"
}

// `forecast` is none without --track, and holds none for a pier that has no forecast.
fn pier_json(pier: PierReport, forecast: Forecast??) -> PierJson {
  PierJson {
    id: pier.id,
    verdict: pier.assessment.verdict,
    last_load: pier.last_load,
    surveys_since_load: pier.assessment.survey_days.size,
    sunk_mm: pier.sunk,
    range_mm: pier.assessment.range,
    per_30_days_mm: pier.trend,
    versus_previous_mm: pier.versus_previous,
    versus_next_mm: pier.versus_next,
    to_come_mm: forecast.map(asked => asked?.to_come),
    done_percent: forecast.map(asked => asked?.done),
    scatter_mm: forecast.map(asked => asked?.scatter),
    history: pier.history.observations.map(observation_json),
  }
}

fn span_json(span: Span) -> SpanJson {
  SpanJson { from: span.from, to: span.to, verdict: span.verdict, apart_mm: span.apart }
}

fn observation_json(observation: Observation) -> ObservationJson {
  ObservationJson {
    date: observation.date(),
    loop_id: observation.reading.loop_id,
    marker: observation.reading.marker,
    height_mm: observation.height,
    sunk_mm: observation.sunk,
  }
}
