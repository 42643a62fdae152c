import ./fixtures { day, history_of }

// The pier was loaded on day 0, and had sunk by each amount on each day.
fn forecast_of(sinking: [(Int, Millimeters)]) -> Forecast? {
  Forecast.of(history_of(sinking), day(0))
}

fn figures(forecast: Forecast?) -> (Millimeters, Int, Millimeters)? {
  forecast.map(known => (known.to_come, known.done, known.scatter))
}

const survey_days = [25, 100, 150, 300, 400, 525]

fn surveyed(sunk: [Millimeters; 6]) -> List<(Int, Millimeters)> {
  List.filled_by(6, at => (survey_days[at], sunk[at]))
}

const settling = surveyed([2, 5, 6, 7.5, 8, 8.4])

test "readings that lie on a curve give what's left of it" {
  expect figures(forecast_of(settling)) == (1.6, 84, 0)
  expect figures(forecast_of(surveyed([5, 12.5, 15, 18.75, 20, 21]))) == (4, 84, 0)
}

test "steady creep has most of its way to go, and a rise is negative" {
  expect figures(forecast_of(surveyed([0.25, 1, 1.5, 3, 4, 5.25]))) == (10.19, 34, 0.19)
  expect figures(forecast_of(surveyed([-0.25, -1, -1.5, -3, -4, -5.25]))) == (-10.19, 34, 0.19)
}

test "a stray reading shows as scatter" {
  expect figures(forecast_of(surveyed([0, 0, 4, 0, 0, 0]))) == (-1.88, 34, 1.46)
}

test "it takes four days after the load, however many readings there are" {
  history = history_of(settling)
  expect figures(Forecast.of(history, day(100))) == (1.6, 68, 0)
  expect Forecast.of(history, day(each(150, 525, 9999))) is none
  expect forecast_of([(0, 0), (1, 0), (1, 1), (2, 1), (3, 1), (3, 2)]) is none
  expect Forecast.of(history_of([]), none) is none
}

test "with no load, the days count from the first reading" {
  expect figures(Forecast.of(history_of(settling), none)) == (1.91, 76, 0.09)
}

test "every reading of a day counts" {
  expect figures(forecast_of(settling + [(525, 8.8)])) == (1.64, 84, 0.13)
}

test "equal readings keep the smallest H" (units: i16) {
  expect figures(forecast_of(surveyed([Millimeters.units(units); 6]))) == (0, 99, 0)
}

test "so do days whose readings have equal means" (spreads: [u8; 6]) {
  above = List.filled_by(6, at => (survey_days[at], Millimeters.units(spreads[at])))
  forecast = forecast_of(above + above.map(((on, sunk)) => (on, 0.01 - sunk)))
  expect (forecast?.to_come, forecast?.done) == (0, 99)
}

// These days and readings are symmetrical, so H = 100 and H = 150 fit exactly as well.
test "of two different curves that tie, the smaller H is kept" {
  second = Millimeters.units(100 * each(1..=4))
  third = second + Millimeters.units(100 * each(1..=4))
  expect forecast_of([(50, 0), (100, second), (150, third), (300, second + third)])?.done == 75
}

test "a scatter of half a unit is rounded up" {
  twice = settling + settling.map(((on, sunk)) => (on, sunk + 0.01))
  expect figures(forecast_of(twice)) == (1.6, 84, 0.01)
}

// Each day's four readings have their mean on the curve for H = 100, which has B / 10 to come.
test "half a unit to come is rounded away from zero" {
  (whole, sign) = (each(0..20), each(1, -1))
  b = 10 * whole + 5
  var sinking = List<(Int, Millimeters)>()
  for on in [100, 300, 400, 900] {
    quarters = 4 * b * on / (on + 100)
    for extra in 0..4 {
      sinking.push((on, Millimeters.units(sign * ((quarters + extra) / 4))))
    }
  }

  expect forecast_of(sinking)?.to_come == Millimeters.units(sign * (whole + 1))
}

// The figures in this test were worked out in exact fractions.
test "the fit is still accurate a century after the load, or with the largest heights" {
  expect figures(forecast_of([(36_500, 0), (36_501, 0.1), (36_502, 0.2), (36_503, 0.3)]))
    == (3750, 97, 0)
  expect figures(forecast_of([
    (1, 20_000_000),
    (2, -20_000_000),
    (3, 20_000_000),
    (4, -20_000_000),
  ])) == (-48_501_424.5, 44, 17_824_724.34)
}

// With so few days, there are often several readings on one.
type Week = Int where 1 <= it <= 8

test "earlier readings and a day's order change nothing" (
  since: List<(Week, i16)>,
  earlier: List<(Week, i16)>,
) {
  sinking = since.map(((week, units)) => (56 + 7 * week, Millimeters.units(units)))
  before = earlier.map(((week, units)) => (7 * week, Millimeters.units(units)))
  forecast = Forecast.of(history_of(sinking), day(56))
  expect Forecast.of(history_of(before + sinking.reversed()), day(56)) == forecast
  expect (forecast is not none) == (Set.of(since.map(each => each.0)).size >= 4)
}
