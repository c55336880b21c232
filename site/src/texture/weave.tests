// Draws a row of crossings, with a bar where the thread that runs down is on top.
fn crossings(pattern: Pattern, row: Int) -> Text {
  cloth = Weave { threads: 8, pattern, style: :direction }
  y = (2 * row + 1) * one / 16
  levels = List.filled_by(8, i => cloth.level(Point { x: (2 * i + 1) * one / 16, y }))
  levels.map(level => if level == one { "|" } else { "-" }).join("")
}

expect crossings(:plain, 0) == "|-|-|-|-" and crossings(:plain, 1) == "-|-|-|-|"
expect crossings(:denim, 0) == "||-||-||" and crossings(:denim, 1) == "|-||-||-"
expect crossings(:twill, 0) == "||--||--" and crossings(:twill, 1) == "|--||--|"
expect crossings(:basket, 1) == "||--||--" and crossings(:basket, 2) == "--||--||"

test "cloth is highest where a thread passes over, and has holes between its threads" {
  expect Weave { threads: 8 }.level(Point { x: one / 16, y: one / 16 }) == one
  expect Weave { threads: 8 }.level(Point { x: one / 8, y: one / 8 }) == 0
}

expect Weave { threads: 10, pattern: :twill }.seams() == some(:all_four)
expect Weave { threads: 10, pattern: :twill }.mended().threads == 12
