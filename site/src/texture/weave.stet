// Cloth, in which threads that run down pass over and under those that run across.
import json { Json }
import ./fixed { Level, Percent, ease, from_percent, half, mix, one, peak, ramp, times }
import ./space { Point, Seams, are_twins, seams_unless }

pub type Threads = Int where 2 <= it <= 48

// A pattern starts again after `period` threads.
pub table Pattern | period: Int {
  plain           | 2
  denim           | 3
  twill           | 4
  basket          | 4
}

pub type Style = height | direction

pub data Weave is Json {
  threads: Threads = 12,
  pattern: Pattern = :plain,
  gap: Percent = 12,
  style: Style = :height,
}

pub fn Weave.level(self, point: Point) -> Level {
  span = @pattern.period * one
  @level_in_period((point.x * @threads).floor_mod(span), (point.y * @threads).floor_mod(span))
}

// Here `x` and `y` are measured in threads.
fn Weave.level_in_period(self, x: Int, y: Int) -> Level {
  (column, row) = (x / one, y / one)
  (next_column, next_row) = (nearest_other(x), nearest_other(y))
  is_over = @pattern.is_over(column, row)
  downward = @thread(x % one, y % one, is_over, @pattern.is_over(column, next_row))
  sideways = @thread(y % one, x % one, not is_over, not @pattern.is_over(next_column, row))
  match @style {
    :height => max(downward, sideways)
    :direction => if downward > sideways { one } else { 0 }
  }
}

fn nearest_other(position: Int) -> Int {
  position / one + (if position % one < half { -1 } else { 1 })
}

// A thread's height. It's round from side to side, and bends between this crossing and the next.
fn Weave.thread(self, across: Level, along: Level, is_over: Bool, is_over_next: Bool) -> Level {
  from_middle = one - ramp(peak(across), from_percent(@gap), one)
  bend = ease((along - half).abs())
  times(one - times(from_middle, from_middle), mix(lift(is_over), lift(is_over_next), bend))
}

fn lift(is_over: Bool) -> Level {
  if is_over { one } else { one / 5 }
}

// Whether the thread that runs down is on top at a crossing.
fn Pattern.is_over(self, column: Int, row: Int) -> Bool {
  match self {
    :plain => (column + row).floor_mod(2) == 0
    :denim => (column + row).floor_mod(3) < 2
    :twill => (column + row).floor_mod(4) < 2
    :basket => (column.floor_div(2) + row.floor_div(2)).floor_mod(2) == 0
  }
}

pub fn Weave.seams(self) -> Seams? {
  if @threads % @pattern.period == 0 { none } else { :all_four }
}

pub fn Weave.mended(self) -> Weave {
  Weave { ..self, threads: @threads.round_up(@pattern.period) }
}

pub proof fn repeats(weave: Weave, a: Point, b: Point) {
  require weave.seams() is none and are_twins(a, b)
  claim weave.level(a) == weave.level(b)
}
