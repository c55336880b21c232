// Whether a lone, hard dot covers the point that's so many hundredths of the way along the
// diagonal.
fn covers(shape: Shape, hundredths: Percent, is_staggered: Bool = false) -> Bool {
  along = from_percent(hundredths)
  dots = Dots { count: 1, shape, size: 50, softness: 0, is_staggered }
  dots.level(Point { x: along, y: along }) == one
}

expect Shape.all.filter(shape => covers(shape, 50)) == [:circle, :square, :diamond]
expect Shape.all.filter(shape => covers(shape, 65)) == [:circle, :square, :ring]
expect Shape.all.filter(shape => covers(shape, 72)) == [:square]
expect covers(:circle, 99, is_staggered: true) and not covers(:circle, 99)
