import json { Json }
import ./fixed { Level, Percent, one }
import ./plane { Plane }

// At 100%, each of the three passes reaches a tenth of the tile.
pub data Blur is Json { across: Percent = 10, down: Percent = 10 }

// A radius is measured in thousandths of a pixel, so that small and large tiles look alike.
const steps_a_pixel = 1000

pub fn Blur.apply(self, source: Plane) -> Plane {
  claim never panics

  source.rows_to_columns(row => soften(row, @across)).rows_to_columns(row => soften(row, @down))
}

// Three running averages come close to a bell curve.
fn soften(row: [Level], amount: Percent) -> List<Level> {
  proved require 1 <= row.size <= 4096

  radius = amount * row.size
  average(average(average(row, radius), radius), radius)
}

// Averages each level with those within `radius` of it, treating the row as a ring.
fn average(row: [Level], radius: Size) -> List<Level> {
  proved require 1 <= row.size <= 4096 and radius <= 100 * row.size
  claim never panics
  claim result.size == row.size
  claim every i in 0..row.size { result[i] == endless_average(row, radius, i) }

  (reach, fringe) = (radius / steps_a_pixel, radius % steps_a_pixel)
  var sum = 0
  for i in -reach..reach + 1 {
    invariant sum == endless_sum(row, -reach, i)

    sum += row[i.floor_mod(row.size)]
  }

  var averages = List<Level>()
  for i in 0..row.size {
    invariant sum == endless_sum(row, i - reach, i + reach + 1)
    invariant averages.size == i
    invariant every done in 0..i { averages[done] == endless_average(row, radius, done) }

    before = row[(i - reach - 1).floor_mod(row.size)]
    after = row[(i + reach + 1) % row.size]
    averages.push((sum * steps_a_pixel + (before + after) * fringe) / (steps_a_pixel + 2 * radius))
    proof drops_its_first(row, i - reach, i + reach + 2)
    sum += after - row[(i - reach).floor_mod(row.size)]
  }

  averages
}

// The rest of this file blurs copies of a row that are laid end to end. Those have no edges, so a
// pass that agrees with it treats the tile's edges like anywhere else.

spec fn endless(row: [Level], at: Int) -> Int {
  claim 0 <= result <= one

  if row.is_empty() { 0 } else { row[at.floor_mod(row.size)] }
}

spec fn endless_sum(row: [Level], from: Int, to: Int) -> Int {
  claim 0 <= result <= max(to - from, 0) * one
  decreases max(to - from, 0)

  if to <= from { 0 } else { endless_sum(row, from, to - 1) + endless(row, to - 1) }
}

// The pixels that are wholly within the radius count in full, and the next two in part.
spec fn endless_average(row: [Level], radius: Size, at: Int) -> Int {
  (reach, fringe) = (radius / steps_a_pixel, radius % steps_a_pixel)
  whole = endless_sum(row, at - reach, at + reach + 1) * steps_a_pixel
  partial = (endless(row, at - reach - 1) + endless(row, at + reach + 1)) * fringe
  (whole + partial) / (steps_a_pixel + 2 * radius)
}

proof fn drops_its_first(row: [Level], from: Int, to: Int) {
  require from < to
  claim endless_sum(row, from, to) == endless(row, from) + endless_sum(row, from + 1, to)
}
