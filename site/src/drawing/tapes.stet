// Where the tape is held for each of a chair's measurements.
import ../rules/measurements { Measurement }
import ./shape { Build, lean }
import ./space { Vector }

pub fn tape_for(measurement: Measurement, build: Build) -> (Vector, Vector) {
  // The heights at the front are taken beside the far corner, where nothing is behind the tape.
  corner = Vector(-build.outer_x - 140.0, 0.0, build.front_z)
  (rail, heel) = (Vector { ..corner, y: build.rail_y }, Vector(-0.4 * build.inner_x, 0.0, 0.0))
  match measurement {
    :width => (Vector { ..corner, x: -build.inner_x }, Vector { ..corner, x: build.inner_x })
    :depth => (heel, Vector { ..heel, z: build.front_z })
    :back => (heel, Vector { ..heel, y: build.back_y, z: lean(build.back_y) })
    :border => (corner, rail)
    :leg => (rail, Vector { ..rail, y: build.floor_y })
    :arm => (corner, Vector { ..corner, y: build.arm_y })
  }
}
