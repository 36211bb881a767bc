// Shows on the chair where each measurement is taken.
import ../drawing/chair { assembled }
import ../drawing/shape { Build, assembled_bounds }
import ../drawing/space { Spot, path_through }
import ../drawing/tapes { tape_for }
import ../rules/finish { Finish }
import ../rules/measurements { Chair, Measurement, measurements_of }
import ./sketch { Lines }

// The chair is fitted to a square in the middle, and the notes have fixed places on either side.
const room = 150.0

table note(measurement: Measurement) -> (Literal, F64, F64) {
  :arm    => ("above the seat", -96.0, -50.0)
  :border => ("below the seat", -96.0, 5.0)
  :leg    => ("border to floor", -96.0, 58.0)
  :back   => ("above the seat", 96.0, -50.0)
  :depth  => ("back to front", 96.0, 5.0)
  :width  => ("inside any arms", 96.0, 58.0)
}

pub view MeasuringGuide(chair: Chair) {
  live shapes = assembled(chair, Finish {})
  live bounds = assembled_bounds(@shapes)
  live center = @bounds.center()
  live scale = room / max(@bounds.right - @bounds.left + 160.0, @bounds.bottom - @bounds.top)

  <svg id="measuring-guide" viewBox="-185 -80 370 160" role="img" aria-label="Where to measure">
    <g transform="scale({@scale}) translate({-@center.x} {-@center.y})">
      <Lines shapes={@shapes}/>
    </g>
    for measurement in measurements_of(chair.frame) {
      (from, to) = tape_for(measurement, Build(chair))
      ends = [from.on_paper(), to.on_paper()].map(
        it => Spot((it.x - @center.x) * @scale, (it.y - @center.y) * @scale)
      )
      <Tape measurement={measurement} from={ends[0]} to={ends[1]}/>
    }
  </svg>
}

view Tape(measurement: Measurement, from: Spot, to: Spot) {
  (hint, x, y) = note(measurement)
  middle = Spot((from.x + to.x) / 2.0, (from.y + to.y) / 2.0)

  <g text-anchor={if x < 0.0 { "end" } else { "start" }}>
    <path class="leader" d={path_through([middle, Spot(0.97 * x, y - 4.0)])}/>
    <line class="span" x1={from.x} y1={from.y} x2={to.x} y2={to.y}/>
    <circle cx={from.x} cy={from.y} r="2"/>
    <circle cx={to.x} cy={to.y} r="2"/>
    <text class="name" x={x} y={y}>{measurement.label}</text>
    <text x={x} y={y + 13.0}>{hint}</text>
  </g>
}
