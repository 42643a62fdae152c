// Decides which spans between a report's piers are ready for track.
import ./forecast { Forecast, Percent }
import ./report { PierReport }
import ./stability { Movement }
import ./units { Millimeters, Name }

// A pier with no more than this to come needn't be any percentage done.
const negligible: Millimeters = 2

pub data Limits {
  max_scatter: Movement,
  min_done: Percent,
  max_to_come: Movement,
  max_apart: Movement,
}

pub type SpanVerdict = ready | pier_not_stable | poor_fit | too_early | too_much_to_come | uneven

// `apart` is how much more the first pier has to come than the second.
pub data Span { from: Name, to: Name, verdict: SpanVerdict, apart: Millimeters? }

// An unbroken run of ready spans, by the positions of its first and last piers.
pub data Stretch { first: Size, last: Size }

pub data Track {
  forecasts: List<Forecast?>,  // one for each pier
  spans: List<Span>,           // each from the pier at its own position to the next
  ready_stretches: List<Stretch>,
}

pub fn Track.ready_spans(self) -> Size { @spans.count(span => span.verdict == :ready) }

pub fn Track.is_all_ready(self) -> Bool {
  not @spans.is_empty() and @spans.all(span => span.verdict == :ready)
}

// The piers are in their order along the line.
pub fn Track.of(piers: [PierReport], limits: Limits) -> Track {
  forecasts = piers.map(pier => Forecast.of(pier.history, pier.latest_load))
  var spans = List<Span>()
  for at in 1..piers.size {
    spans.push(span_between(piers[at - 1], piers[at], forecasts[at - 1], forecasts[at], limits))
  }

  Track { forecasts, spans, ready_stretches: ready_stretches(spans) }
}

fn span_between(
  from: PierReport,
  to: PierReport,
  first: Forecast?,
  second: Forecast?,
  limits: Limits,
) -> Span {
  are_stable = from.assessment.verdict == :stable and to.assessment.verdict == :stable
  Span {
    from: from.id,
    to: to.id,
    verdict: judge(are_stable, first, second, limits),
    apart: if first is some(a) and second is some(b) { a.to_come - b.to_come } else { none },
  }
}

fn judge(are_stable: Bool, first: Forecast?, second: Forecast?, limits: Limits) -> SpanVerdict {
  if not are_stable { return :pier_not_stable }
  (some(a), some(b)) = (first, second) else return :poor_fit
  if max(a.scatter, b.scatter) > limits.max_scatter { return :poor_fit }
  if is_too_early(a, limits) or is_too_early(b, limits) { return :too_early }
  if max(a.to_come.abs(), b.to_come.abs()) > limits.max_to_come { return :too_much_to_come }
  if (a.to_come - b.to_come).abs() > limits.max_apart { return :uneven }
  :ready
}

fn is_too_early(forecast: Forecast, limits: Limits) -> Bool {
  forecast.to_come.abs() > negligible and forecast.done < limits.min_done
}

fn ready_stretches(spans: [Span]) -> List<Stretch> {
  var stretches = List<Stretch>(), first: Size = 0
  for at, span in spans {
    if span.verdict != :ready {
      first = at + 1
    } else if spans.get(at + 1)?.verdict != :ready {
      stretches.push(Stretch { first, last: at + 1 })
    }
  }

  stretches
}
