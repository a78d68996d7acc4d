// The cluster of oysters on the title page. One mushroom is drawn from formulas, with its foot at
// the origin, and then fanned out in several sizes.
data Pose { lean: Int, size: F64, lift: Int }

// Those at the back come first.
const poses: List<Pose> = [
  Pose { lean: -4, size: 0.92, lift: 18 },
  Pose { lean: -40, size: 0.84, lift: 14 },
  Pose { lean: 38, size: 0.88, lift: 12 },
  Pose { lean: -66, size: 0.56, lift: 16 },
  Pose { lean: 68, size: 0.52, lift: 18 },
  Pose { lean: 10, size: 0.66, lift: 0 },
  Pose { lean: -30, size: 0.42, lift: 0 },
  Pose { lean: 36, size: 0.28, lift: 0 },
]

// A point on the cap's wavy edge, where `across` runs from -1 to 1.
fn rim(across: F64) -> (F64, F64) {
  (across * 48.0, -75.0 + 9.0 * across * across + 2.2 * (across * 9.0).sin())
}

fn rim_line() -> Text {
  var path = ""
  for step in -20..=20 {
    (x, y) = rim(F64(step) / 20.0)
    path.add("L{x.to_fixed(1)} {y.to_fixed(1)}")
  }

  path
}

// Every other gill stops short of the stem, as real ones do.
fn gills() -> Text {
  var path = ""
  for step in -11..=11 {
    across = F64(step) / 12.0
    (x, y) = rim(across)
    (bend, bend_y, end, end_y) = if step % 2 == 0 {
      (7.0, -50, 3.0, -12)
    } else {
      (28.0, -62, 18.0, -50)
    }

    path.add("M{x.to_fixed(1)} {y.to_fixed(1)}")
    path.add("Q{(across * bend).to_fixed(1)} {bend_y} {(across * end).to_fixed(1)} {end_y}")
  }

  path
}

// The strokes lengthen toward the right, away from the light.
fn hatching() -> Text {
  var path = ""
  for step in -15..=15 {
    across = F64(step) / 16.0
    (x, y) = rim(across)
    length = 6.0 + 3.0 * across + F64(step.abs() % 3)
    path.add(
      "M{x.to_fixed(1)} {y.to_fixed(1)}l{(-across * length).to_fixed(1)} {(-length).to_fixed(1)}"
    )
  }

  path
}

pub view Engraving() {
  <svg viewBox="-92 -112 184 134" aria-hidden="true">
    for at, pose in poses key at {
      <g transform="rotate({pose.lean}) translate(0 {-pose.lift}) scale({pose.size})">
        <path class="flesh" d="M-5 30C-4 -20 -6 -46 -48 -67{rim_line()}C6 -46 4 -20 5 30Z"/>
        <path class="fine" d={gills()}/>
        <path class="top" d="M-48 -67{rim_line()}C54 -84 24 -97 2 -93C-22 -98 -54 -86 -48 -67Z"/>
        <path class="fine" d={hatching()}/>
      </g>
    }
    <path class="bark" d="M-62 -3Q-30 -6 0 -4T60 -3V20H-62C-69 18 -69 -1 -62 -3Z"/>
    <path
      class="fine"
      d="M-58 2h30m8 1h26m10 -1h30M-50 7h44m12 1h22m6 -1h16M-60 12h18m6 1h40m8 -1h36M-58 16h110"
    />
    <ellipse class="flesh" cx="60" cy="8.5" rx="7" ry="11.5"/>
    <ellipse class="fine" cx="60" cy="8.5" rx="4" ry="7"/>
    <ellipse class="fine" cx="60" cy="8.5" rx="1.5" ry="3"/>
  </svg>
}
