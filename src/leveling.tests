import ./fixtures { day }

// Makes a loop that only reaches its marker at the end, from each leg's rise and length.
fn loop_of(figures: [(Height, Meters)]) -> Loop {
  var legs = figures.map(((rise, length)) => Leg { rise, length })
  if not legs.is_empty() { legs[legs.size - 1].to = "BM1" }
  Loop { id: "L1", date: day(0), marker: "BM1", legs }
}

test "the error is spread by distance" {
  expect loop_of([(100, 100), (50, 300), (-149, 600)]).adjust(4) == [99.9, 49.7, -149.6]
  expect loop_of([(100, 100), (50, 300), (-151, 600)]).adjust(4) == [100.1, 50.3, -150.4]
}

test "an error that doesn't divide evenly still goes in full" {
  expect loop_of([(1, 50), (1, 50), (-1.99, 50)]).adjust(4) == [1, 0.99, -1.99]
}

test "an error is accepted up to the tolerance, in either direction" {
  expect loop_of([(12, 125), (-10, 125)]).adjust(4) == [11, -11]
  expect loop_of([(10, 125), (-12, 125)]).adjust(4) == [11, -11]
  expect loop_of([(12.01, 125), (-10, 125)]).adjust(4) fails :misclosed(2.01, 2)
  expect loop_of([(10, 125), (-12.01, 125)]).adjust(4) fails :misclosed(-2.01, 2)
}

test "a run that doesn't come back to its marker is no loop" {
  expect loop_of([]).adjust(4) fails :not_a_loop
  expect loop_of([(0, 10)]).adjust(4) fails :not_a_loop
  expect Loop { ..loop_of([(5, 10), (-5, 10)]), marker: "BM2" }.adjust(4) fails :not_a_loop
}

type SmallError = Int where -15 <= it <= 15

test "each point is moved by its share of the error, to the nearest unit" (
  outward: List<(Height, Meters)>,
  error: SmallError,
) {
  back = outward.reversed().map(((rise, length)) => (Height(-rise), length))
  upload = loop_of(
    [(Height(Millimeters.units(error)), Meters(1))] + outward + back + [(Height(0), Meters(1))]
  )
  rises = upload.adjust(4)
  length = upload.legs.sum(leg => leg.length)

  var moved = 0, walked = 0
  for i, leg in upload.legs {
    moved += leg.rise.units - rises[i].units
    walked += leg.length
    expect (moved * length - error * walked).abs() * 2 <= length
  }
}

// ## A loop that passes its marker

fn joined(runs: [Loop]) -> Loop { Loop { ..runs[0], legs: runs.flat_map(run => run.legs) } }

test "the first run that misses is reported, with its own figures and its last leg" {
  long = loop_of([(12, 500), (0, 250), (-9, 250)])
  short = loop_of([(10, 125), (-12.01, 125)])
  one_leg = loop_of([(-1.01, 40)])
  expect joined([long, short, one_leg]).adjust(4) fails :run_misclosed(-2.01, 2, 5)
  expect joined([long, one_leg, short]).adjust(4) fails :run_misclosed(-1.01, 0.8, 4)
  expect joined([short, short]).adjust(4) fails :misclosed(-4.02, 2.82)
}

test "a run starts where the one before it ended, however far out that was" {
  (high, low) = (loop_of([(12, 125), (-10, 125)]), loop_of([(10, 125), (-12, 125)]))
  upload = joined([high, high, low, low])
  expect upload.adjust(4) == upload.legs.map(leg => leg.rise)
}

test "if every run closes, the error is still spread along the whole loop" {
  upload = joined([loop_of([(11, 125), (-10, 125)]), loop_of([(5, 125), (-5, 125)])])
  expect upload.adjust(4) == [10.75, -10.25, 4.75, -5.25]
}
