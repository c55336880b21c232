// Transforms a picture whose pixels are numbered from 0 to 15, and reads its top row.
fn top_row(transform: Transform) -> List<Level> {
  numbered = Plane.shaded(4, point => point.x * 4 / one + point.y * 4 / one * 4)
  moved = Plane.shaded(4, point => transform.level(numbered, point))
  List.filled_by(4, column => moved.pixel(column, 0))
}

expect top_row(Transform {}) == [0, 1, 2, 3]
expect top_row(Transform { shift_across: 25 }) == [3, 0, 1, 2]
expect top_row(Transform { shift_down: 25 }) == [12, 13, 14, 15]
expect top_row(Transform { angle: 90 }) == [12, 8, 4, 0]
expect top_row(Transform { tenths_across: 30 }) == [1, 0, 3, 2]

expect Transform { angle: 30 }.seams() == some(:all_four)
expect Transform { tenths_down: 15 }.seams() == some(:top_and_bottom)
expect Transform { angle: 50, tenths_across: 3 }.mended() == Transform { angle: 90 }
