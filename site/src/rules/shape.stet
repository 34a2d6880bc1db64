// A hoop's proportions. A shape has no size, so nothing that's done to one can change the pipe's
// length: sketch.stet scales it to the pipe. Its limits keep every shape an arch with no dent in
// it.
import json { Json }

pub const lowest_rise = 0.22
pub const highest_rise = 1.1

// The height, as a share of the width.
pub type Rise = F64 where lowest_rise <= it <= highest_rise

// How far the peak is from the left foot, as a share of the width.
pub type PeakPlace = F64 where 0.2 <= it <= 0.8

// A corner is as sharp as it can be at 0, and part of a smooth curve at 100.
pub type Roundness = Int where 0 <= it <= 100

// `out` is the share of the way from the peak to the foot, and `up` is the share of the height. If
// they added up to less than 1, the shoulder would be sunk below the line from foot to peak.
pub data Shoulder is Json { out: F64, up: F64 }
  where 0.3 <= out <= 1.0 and 0.15 <= up <= 0.95 and out + up >= 1.02

// The nearest thing to a shoulder at this place.
pub fn shoulder_near(out: F64, up: F64) -> Shoulder {
  allowed_up = up.clamp(0.15, 0.95)
  Shoulder { out: out.clamp(max(0.3, 1.03 - allowed_up), 1.0), up: allowed_up }
}

pub data Shape is Json {
  rise: Rise,
  peak_place: PeakPlace = 0.5,
  left: Shoulder,
  right: Shoulder,
  shoulder_roundness: Roundness = 100,
  peak_roundness: Roundness = 100,
}

pub fn Shape.is_symmetric(self) -> Bool { @peak_place == 0.5 and @left == @right }

// The shape with its two sides evened out.
pub fn Shape.mirrored(self) -> Shape {
  if @is_symmetric() { return self }
  shoulder = shoulder_near((@left.out + @right.out) / 2.0, (@left.up + @right.up) / 2.0)
  Shape { ..self, peak_place: 0.5, left: shoulder, right: shoulder }
}

// The shoulder of an arc of a circle that has the lowest rise.
const gentlest_shoulder = Shoulder { out: 0.546, up: 0.733 }

// The shape when it has gone this share of the way to that arc, which is the easiest hoop to bend.
pub fn Shape.eased(self, share: F64) -> Shape {
  if share == 0.0 { return self }
  Shape {
    rise: mix(@rise, lowest_rise, share).clamp(lowest_rise, highest_rise),
    peak_place: mix(@peak_place, 0.5, share).clamp(0.2, 0.8),
    left: @left.eased(share),
    right: @right.eased(share),
    shoulder_roundness: rounder(@shoulder_roundness, share),
    peak_roundness: rounder(@peak_roundness, share),
  }
}

fn Shoulder.eased(self, share: F64) -> Shoulder {
  shoulder_near(mix(@out, gentlest_shoulder.out, share), mix(@up, gentlest_shoulder.up, share))
}

// Corners round off sooner than the rest eases, since they're what a wide form usually can't
// follow.
fn rounder(roundness: Roundness, share: F64) -> Roundness {
  mix(F64(roundness), 100.0, 3.0 * share).to_int_clamped(0, 100)
}

fn mix(from: F64, to: F64, share: F64) -> F64 { from + (to - from) * share }

pub table Preset | label: Str {
  round          | "Round"
  gothic         | "Gothic"
  high_wall      | "High wall"
  gable          | "Gable"
  windward       | "Windward"
}

pub table Preset.shape(self) -> Shape {
  :round     => even(0.5, Shoulder { out: 0.707, up: 0.707 }, shoulders: 100, peak: 100)
  :gothic    => even(0.66, Shoulder { out: 0.72, up: 0.56 }, shoulders: 100, peak: 10)
  :high_wall => even(0.68, Shoulder { out: 1.0, up: 0.5 }, shoulders: 100, peak: 100)
  :gable     => even(0.62, Shoulder { out: 0.97, up: 0.62 }, shoulders: 20, peak: 10)
  :windward  => sloping
}

fn even(
  rise: Rise,
  shoulder: Shoulder,
  shoulders: Roundness = 100,
  peak: Roundness = 100,
) -> Shape {
  Shape {
    rise,
    left: shoulder,
    right: shoulder,
    shoulder_roundness: shoulders,
    peak_roundness: peak,
  }
}

// A long slope faces the wind, and the tall side is in its lee.
const sloping = Shape {
  rise: 0.58,
  peak_place: 0.68,
  left: Shoulder { out: 0.75, up: 0.52 },
  right: Shoulder { out: 0.96, up: 0.62 },
}
