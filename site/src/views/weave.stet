// The cloth's artwork, as an SVG pattern in millimeters: x is across the roll, and y is along it.
import ../rules/cloth { Cloth, Sample }

// Each pattern on the page has a number of its own, and is used as `url(#weave-NUMBER)`.
pub const own_weave = 0
pub const plain_weave = 1
const first_swatch = 2

pub view Swatch(sample: Sample) {
  cloth = sample.cloth(1000)
  number = first_swatch + Int(sample)

  <svg class="swatch" viewBox="{cloth.width / 2 - 300} 0 600 440" aria-hidden="true">
    <defs><Weave number={number} cloth={cloth}/></defs>
    <rect width={cloth.width} height={cloth.length} fill="url(#weave-{number})"/>
  </svg>
}

pub view Weave(number: Int, cloth: Cloth) {
  (across, along) = if cloth.pattern == :plain {
    (90, 90)
  } else {
    (Int(cloth.repeat_across), Int(cloth.repeat_along))
  }

  <pattern
    id="weave-{number}"
    class="dye-{cloth.look.name}"
    patternUnits="userSpaceOnUse"
    x={F64(cloth.width / 2) - F64(across) / 2.0}
    width={across}
    height={along}
    viewBox="0 0 100 100"
    preserveAspectRatio="none"
  >
    <rect class="ground" x="-5" y="-5" width="110" height="110"/>
    <g transform="translate(50 50)">
      match cloth.pattern {
        :plain => <path
          class="slub"
          d="M-45 -30h35M5 -5h38M-30 28h30M25 -45v25M-25 -15v28M30 15v28"
        />
        :stripe => <Stripe/>
        :all_over => <Rosette/>
        :upright => for side in [1, -1] {
          <g transform="scale({side} 1)">
            if cloth.look == :damask { <HalfPalmette/> } else { <HalfTulip/> }
          </g>
        }
      }
    </g>
  </pattern>
}

view Stripe() {
  <path class="figure" d="M-10 -55h20v110h-20zM-22 -55h5v110h-5zM17 -55h5v110h-5z"/>
}

view Rosette() {
  for petal in 0..8 {
    <path class="figure" transform="rotate({petal * 45})" d="M0 -8Q11 -22 0 -32Q-11 -22 0 -8z"/>
  }
  <circle class="accent" r="6"/>
  for corner in 0..4 {
    <path class="accent" transform="rotate({corner * 90})" d="M50 41v9h-9z"/>
  }
}

view HalfTulip() {
  <path class="accent" d="M-0.3 0h1.6v38h-1.6zM0 38C6 20 16 10 31 7C27 24 16 35 0 38z"/>
  <path class="figure" d="M-0.3 -36C6 -31 9 -25 9 -20C12 -25 16 -28 21 -29C20 -20 23 6 -0.3 6z"/>
  <path class="vein" d="M9 -20C4 -13 1 -5 0 5"/>
  <path class="accent" d="M50 -30C44 -32 41 -36 40 -41C45 -40 48 -36 50 -30z"/>
  <circle class="figure" cx="50" cy="-43" r="3.5"/>
}

view HalfPalmette() {
  <path class="ogee" d="M0 -50C6 -32 47 -28 47 0C47 28 6 32 0 50"/>
  <path class="figure" d="M-0.3 -33C10 -20 7 -4 -0.3 14zM2 13C7 -6 13 -19 24 -19C25 -6 13 4 2 13z"/>
  <path
    class="figure"
    d="M3 15C15 4 26 -4 36 1C30 13 16 15 3 15zM-0.3 18C8 17 15 18 17 22C8 23 4 27 -0.3 34z"
  />
}
