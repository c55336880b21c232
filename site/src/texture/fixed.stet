// Textures are worked out in whole numbers, in which `one` stands for 1.0. Browsers disagree about
// the last digits of functions such as sin, and the same recipe has to give the same pixels in all
// of them.

pub const one = 32768
pub const half = one / 2

// A brightness, or any other amount from none to all.
pub type Level = Int where 0 <= it <= one
pub type Percent = Int where 0 <= it <= 100
pub type Degrees = Int where 0 <= it <= 360
pub type Seed = Int where 0 <= it < 1 << 28

pub fn from_percent(percent: Percent) -> Level { percent * one / 100 }

pub fn from_byte(byte: u8) -> Level { Int(byte) * one / 255 }

pub fn to_byte(level: Level) -> u8 { u8((level * 255 + half) / one) }

// Anything brighter than white is white, and anything darker than black is black.
pub fn saturate(value: Int) -> Level { value.clamp(0, one) }

pub fn times(a: Level, b: Level) -> Level { a * b / one }

pub fn mix(from: Level, to: Level, amount: Level) -> Level {
  claim min(from, to) <= result <= max(from, to)
  claim (result - from).abs() <= amount
  claim if amount == 0 { result == from }
  claim if amount == one { result == to }

  (from * (one - amount) + to * amount) / one
}

// An S-shaped curve, which starts and ends flat.
pub fn ease(level: Level) -> Level {
  saturate(level * level * (3 * one - 2 * level) / (one * one))
}

// How far `value` has come from `low` to `high`. With no room between them, it's a hard step.
pub fn ramp(value: Int, low: Int, high: Int) -> Level {
  if value >= high { return one }
  if value <= low { return 0 }
  (value - low) * one / (high - low)
}

// Rises from black to white at the middle, and falls back again.
pub fn peak(level: Level) -> Level { one - (2 * level - one).abs() }

// Bhaskara's formula, which is within 0.002 of the sine and exact at right angles.
pub fn sine(degrees: Int) -> Int {
  claim -one <= result <= one

  angle = degrees.floor_mod(180)
  arch = angle * (180 - angle)
  height = 4 * arch * one / (40500 - arch)
  if degrees.floor_mod(360) < 180 { height } else { -height }
}

pub fn cosine(degrees: Int) -> Int { sine(degrees + 90) }

// A level that looks random, and depends on nothing but the arguments.
pub fn scatter(seed: Int, column: Int, row: Int) -> Level {
  Int(stir(stir(stir(u32.wrap(seed)) +% u32.wrap(column)) +% u32.wrap(row)) >> 17)
}

fn stir(bits: u32) -> u32 {
  first = (bits ^ (bits >> 16) ^ 0x9e3779b9) *% 0x7feb352d
  second = (first ^ (first >> 15)) *% 0x846ca68b
  second ^ (second >> 16)
}

// A color that's chosen comes out of the graph as the same color.
pub proof fn bytes_survive(byte: u8) { claim to_byte(from_byte(byte)) == byte }
