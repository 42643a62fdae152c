// Decides which spans between a report's piers are ready for track.
part renaming_proofs

import time { Date }
import ./forecast { Forecast, Percent, readings_since, same_readings_give_same_forecast }
import ./history { History, Observation }
import ./leveling { Loop, Tolerance }
import ./markers { Marker }
import ./report { PierReport }
import ./screening { Sighting, Viaduct }
import ./stability { Criteria }
import ./units { Allowance, Millimeters, Name }

// A pier with no more than this to come needn't be any percentage done.
const negligible: Millimeters = 2

pub data Limits {
  max_scatter: Allowance,
  min_done: Percent,
  max_to_come: Allowance,
  max_apart: Allowance,
}

pub type SpanVerdict = ready | pier_not_stable | poor_fit | too_early | too_much_to_come | uneven

// `apart` is how much more the first pier has to come than the second.
pub data Span { from: Name, to: Name, verdict: SpanVerdict, apart: Millimeters? }

// An unbroken run of ready spans, by the positions of its first and last piers.
pub data Stretch { first: Size, last: Size }

pub data Track {
  forecasts: List<Forecast?>,  // one for each pier
  spans: List<Span>,           // each from the pier at its own position to the next
  ready_stretches: List<Stretch>,
}

pub fn Track.ready_spans(self) -> Size { @spans.count(span => span.verdict == :ready) }

pub fn Track.is_all_ready(self) -> Bool {
  not @spans.is_empty() and @spans.all(span => span.verdict == :ready)
}

spec fn size_of(units: Int) -> Int { max(units, -units) }

// README.md's table of verdicts for spans.
spec fn verdict_due(
  from: PierReport,
  to: PierReport,
  first: Forecast?,
  second: Forecast?,
  limits: Limits,
) -> SpanVerdict {
  if from.assessment.verdict != :stable or to.assessment.verdict != :stable {
    return :pier_not_stable
  }

  (some(a), some(b)) = (first, second) else return :poor_fit
  if any each in [a, b] { each.scatter > limits.max_scatter } {
    :poor_fit
  } else if any each in [a, b] {
    size_of(each.to_come.units) > 200 and each.done < limits.min_done
  } {
    :too_early
  } else if any each in [a, b] { size_of(each.to_come.units) > limits.max_to_come.units } {
    :too_much_to_come
  } else if size_of(a.to_come.units - b.to_come.units) > limits.max_apart.units {
    :uneven
  } else {
    :ready
  }
}

spec fn can_carry_track(pier: PierReport, forecast: Forecast?, limits: Limits) -> Bool {
  pier.assessment.verdict == :stable
    and forecast is some(known)
    and known.scatter <= limits.max_scatter
    and (-200 <= known.to_come.units <= 200 or known.done >= limits.min_done)
    and -limits.max_to_come.units <= known.to_come.units <= limits.max_to_come.units
}

// Whether track can safely go from the pier at this position to the next.
spec fn is_safe_span(piers: [PierReport], forecasts: [Forecast?], at: Int, limits: Limits) -> Bool {
  0 <= at < piers.size - 1
    and forecasts.get(at) is some(some(a))
    and forecasts.get(at + 1) is some(some(b))
    and can_carry_track(piers[at], a, limits)
    and can_carry_track(piers[at + 1], b, limits)
    and -limits.max_apart.units <= a.to_come.units - b.to_come.units <= limits.max_apart.units
}

spec fn is_ready(spans: [Span], at: Int) -> Bool {
  0 <= at < spans.size and spans[at].verdict == :ready
}

// Whether every span in it is ready, and neither of those beside it is.
spec fn is_whole_run(stretch: Stretch, spans: [Span]) -> Bool {
  stretch.first < stretch.last
    and (every at in stretch.first..stretch.last { is_ready(spans, at) })
    and not is_ready(spans, stretch.first - 1)
    and not is_ready(spans, stretch.last)
}

// Whether these are the unbroken runs of ready spans, each once and in order.
spec fn lists_ready_runs(stretches: [Stretch], spans: [Span]) -> Bool {
  (every stretch in stretches { is_whole_run(stretch, spans) })
    and (every i in 1..stretches.size { stretches[i - 1].last < stretches[i].first })
    and every at in 0..spans.size {
      if is_ready(spans, at) {
        any stretch in stretches { stretch.first <= at < stretch.last }
      }
    }
}

// The piers are in their order along the line.
pub fn Track.of(piers: [PierReport], limits: Limits) -> Track {
  // Each pier has its own forecast, and each two neighbors have a span.
  claim result.forecasts.size == piers.size and result.spans.size == max(piers.size - 1, 0)
  claim every at, pier in piers {
    result.forecasts[at] == Forecast.of(pier.history, pier.last_load)
  }

  // **The right verdict.** So a span that meets every limit is called ready.
  claim every at, span in result.spans {
    (first, second) = (result.forecasts[at], result.forecasts[at + 1])
    span.from == piers[at].id
      and span.to == piers[at + 1].id
      and span.verdict == verdict_due(piers[at], piers[at + 1], first, second, limits)
      and if first is some(a) and second is some(b) {
        span.apart is some(apart) and apart.units == a.to_come.units - b.to_come.units
      } else {
        span.apart is none
      }
  }

  claim lists_ready_runs(result.ready_stretches, result.spans)

  // **No track on a pier that isn't ready.** That goes for the spans and for the stretches.
  claim every at, span in result.spans {
    if span.verdict == :ready { is_safe_span(piers, result.forecasts, at, limits) }
  }

  claim every stretch in result.ready_stretches {
    every at in stretch.first..stretch.last { is_safe_span(piers, result.forecasts, at, limits) }
  }

  forecasts = piers.map(pier => Forecast.of(pier.history, pier.last_load))
  spans = List.filled_by(max(piers.size - 1, 0), at => {
    span_between(piers[at], piers[at + 1], forecasts[at], forecasts[at + 1], limits)
  })

  Track { forecasts, spans, ready_stretches: ready_stretches(spans) }
}

fn span_between(
  from: PierReport,
  to: PierReport,
  first: Forecast?,
  second: Forecast?,
  limits: Limits,
) -> Span {
  are_stable = from.assessment.verdict == :stable and to.assessment.verdict == :stable
  Span {
    from: from.id,
    to: to.id,
    verdict: judge(are_stable, first, second, limits),
    apart: if first is some(a) and second is some(b) { a.to_come - b.to_come } else { none },
  }
}

fn judge(are_stable: Bool, first: Forecast?, second: Forecast?, limits: Limits) -> SpanVerdict {
  if not are_stable { return :pier_not_stable }
  (some(a), some(b)) = (first, second) else return :poor_fit
  if max(a.scatter, b.scatter) > limits.max_scatter { return :poor_fit }
  if is_too_early(a, limits) or is_too_early(b, limits) { return :too_early }
  if max(a.to_come.abs(), b.to_come.abs()) > limits.max_to_come { return :too_much_to_come }
  if (a.to_come - b.to_come).abs() > limits.max_apart { return :uneven }
  :ready
}

fn is_too_early(forecast: Forecast, limits: Limits) -> Bool {
  forecast.to_come.abs() > negligible and forecast.done < limits.min_done
}

fn ready_stretches(spans: [Span]) -> List<Stretch> {
  claim lists_ready_runs(result, spans)

  var stretches = List<Stretch>(), first: Size = 0
  for at, span in spans {
    invariant first <= at and not is_ready(spans, first - 1)
    invariant every i in first..at { is_ready(spans, i) }
    invariant every stretch in stretches {
      is_whole_run(stretch, spans) and (stretch.last < first or stretch.last == at)
    }

    invariant every i in 0..at {
      if is_ready(spans, i) and (i < first or not is_ready(spans, at)) {
        any stretch in stretches { stretch.first <= i < stretch.last }
      }
    }

    if span.verdict != :ready {
      first = at + 1
    } else if spans.get(at + 1)?.verdict != :ready {
      stretches.push(Stretch { first, last: at + 1 })
    }
  }

  stretches
}
