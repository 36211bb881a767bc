import ../rules/jobs { DrawnJob }

test "each tape spans its own measurement" (drawn: DrawnJob, measurement: Measurement) {
  chair = drawn.job().chair()
  (from, to) = tape_for(measurement, Build(chair))
  span = match measurement {
    :width => to.x - from.x
    :depth => to.z - from.z
    :back | :arm => to.y - from.y
    :border | :leg => from.y - to.y
  }

  expect span == F64(measurement.on(chair))
  expect from.y == if measurement == :leg { -F64(chair.border) } else { 0.0 }
}
