// Names and quantities. Each one's range is part of its type, so it's checked where it's read from
// a request or from the disk.

pub type Name = Text where is_name(it)

// In m³/s. Along an airway, it's positive from the first junction to the second.
pub type Flow = Decimal(6)
pub type Need = Flow where 0 < it <= 100_000
pub type FanFlow = Flow where 0 <= it <= 100_000

// In N·s²/m⁸. A flow of Q m³/s through a resistance of R loses R·Q² pascals.
pub type SquareLaw = Decimal(6)
pub type Resistance = SquareLaw where 0 < it <= 1_000_000

pub type Pascals = Decimal(3)
pub type FanPressure = Pascals where 0 <= it <= 100_000

// A junction's pressure in pascals. Only the difference between two of them means anything.
pub type Pressure = Decimal(6)

fn is_name(text: Str) -> Bool {
  1 <= text.size <= 32
    and text.bytes.all(c => c is 'a'..='z' | 'A'..='Z' | '0'..='9' | '-' | '_' | '.')
}
