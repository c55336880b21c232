import json { Json }
import ./fixed { Level, Percent }
import ./plane { Plane }

// At 100%, each of the three passes reaches a tenth of the tile.
pub data Blur is Json { across: Percent = 10, down: Percent = 10 }

// A radius is measured in thousandths of a pixel, so that small and large tiles look alike.
const steps_a_pixel = 1000

pub fn Blur.apply(self, source: Plane) -> Plane {
  source.rows_to_columns(row => soften(row, @across)).rows_to_columns(row => soften(row, @down))
}

// Three running averages come close to a bell curve.
fn soften(row: [Level], amount: Percent) -> List<Level> {
  radius = amount * row.size
  average(average(average(row, radius), radius), radius)
}

// Averages each level with those within `radius` of it, treating the row as a ring.
fn average(row: [Level], radius: Size) -> List<Level> {
  (reach, fringe) = (radius / steps_a_pixel, radius % steps_a_pixel)
  var sum = 0
  for i in -reach..=reach { sum += row[i.floor_mod(row.size)] }

  var averages = List<Level>()
  for i in 0..row.size {
    before = row[(i - reach - 1).floor_mod(row.size)]
    after = row[(i + reach + 1) % row.size]
    averages.push((sum * steps_a_pixel + (before + after) * fringe) / (steps_a_pixel + 2 * radius))
    sum += after - row[(i - reach).floor_mod(row.size)]
  }

  averages
}
