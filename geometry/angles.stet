// Spans of angles, in degrees.

pub type Angle = F64 where -90.0 <= it <= 90.0

// It includes both of its ends.
pub data Angles { least: Angle, greatest: Angle } where least <= greatest

// The range of a figure that doesn't turn.
pub const level = Angles { least: 0, greatest: 0 }

// Returns none unless -90 ≤ least ≤ greatest ≤ 90.
pub fn Angles.between(least: F64, greatest: F64) -> Angles? {
  if -90.0 <= least <= greatest <= 90.0 { Angles { least, greatest } } else { none }
}

pub fn Angles.only(angle: Angle) -> Angles { Angles { least: angle, greatest: angle } }

pub spec fn Angles.holds(self, angle: F64) -> Bool { @least <= angle <= @greatest }

pub spec fn Angles.includes(self, other: Angles) -> Bool {
  @holds(other.least) and @holds(other.greatest)
}

pub fn Angles.is_fixed(self) -> Bool { @least == @greatest }

pub fn Angles.is_level(self) -> Bool { @least == 0.0 and @greatest == 0.0 }

// The angle at which a label is easiest to read.
pub fn Angles.home(self) -> Angle {
  claim @holds(result)
  claim every angle: F64 {
    if @holds(angle) { result.abs() <= angle.abs() }
  }

  if @least > 0.0 { @least } else if @greatest < 0.0 { @greatest } else { 0.0 }
}

pub fn Angles.middle(self) -> Angle {
  claim @holds(result)

  @halves().0.greatest
}

// Neighbors share the very same end, so rounding leaves no crack between them.
pub fn Angles.quarters(self) -> [Angles; 4] {
  claim every part in result { @includes(part) }
  claim every angle: F64 {
    @holds(angle) == any part in result { part.holds(angle) }
  }

  (lower, upper) = @halves()
  ((first, second), (third, fourth)) = (lower.halves(), upper.halves())
  [first, second, third, fourth]
}

fn Angles.halves(self) -> (Angles, Angles) {
  middle = (@least + @greatest) / 2.0
  (Angles { ..self, greatest: middle }, Angles { ..self, least: middle })
}
