import ./fixtures { day }

// Makes a loop that ends at its marker, from each leg's rise and length.
fn loop_of(legs: [(Height, Meters)]) -> Loop {
  Loop {
    id: "L1",
    date: day(0),
    marker: "BM1",
    legs: legs.map(((rise, length)) => Leg { to: "BM1", rise, length }),
  }
}

test "the error is spread by distance" {
  expect loop_of([(100, 100), (50, 300), (-149, 600)]).adjust(4) == [99.9, 49.7, -149.6]
  expect loop_of([(100, 100), (50, 300), (-151, 600)]).adjust(4) == [100.1, 50.3, -150.4]
}

test "an error that doesn't divide evenly still goes in full" {
  expect loop_of([(1, 50), (1, 50), (-1.99, 50)]).adjust(4) == [1, 0.99, -1.99]
}

test "an error is accepted up to the tolerance, in either direction" {
  expect loop_of([(12, 125), (-10, 125)]).adjust(4) == [11, -11]
  expect loop_of([(10, 125), (-12, 125)]).adjust(4) == [11, -11]
  expect loop_of([(12.01, 125), (-10, 125)]).adjust(4) fails :misclosed(2.01, 2)
  expect loop_of([(10, 125), (-12.01, 125)]).adjust(4) fails :misclosed(-2.01, 2)
}

test "a run that doesn't come back to its marker is no loop" {
  expect loop_of([]).adjust(4) fails :not_a_loop
  expect loop_of([(0, 10)]).adjust(4) fails :not_a_loop
  expect Loop { ..loop_of([(5, 10), (-5, 10)]), marker: "BM2" }.adjust(4) fails :not_a_loop
}

type SmallError = Int where -15 <= it <= 15

test "each point is moved by its share of the error, to the nearest unit" (
  outward: List<(Height, Meters)>,
  error: SmallError,
) {
  back = outward.reversed().map(((rise, length)) => (Height(-rise), length))
  survey = loop_of(
    [(Height(Millimeters.units(error)), Meters(1))] + outward + back + [(Height(0), Meters(1))]
  )
  rises = survey.adjust(4)
  length = survey.legs.sum(leg => leg.length)

  var moved = 0, walked = 0
  for i, leg in survey.legs {
    moved += leg.rise.units - rises[i].units
    walked += leg.length
    expect (moved * length - error * walked).abs() * 2 <= length
  }
}
