// The sentences in which the page explains itself.
import ./graph/node { Node }
import ./texture/space { Seams }

pub fn tenths(count: Int) -> Text {
  if count % 10 == 0 { "{count / 10}" } else { (F64(count) / 10.0).to_fixed(1) }
}

// Says what's wrong with a node's own settings, if anything is.
pub fn flaw(node: Node) -> Text? {
  seams = try node.op.seams()
  cause: Text = match node.op {
    :stripes(_) => "It ends partway through a stripe"
    :bricks(it) => "It staggers an odd number of rows ({it.rows})"
    :weave(it) => "Its {it.threads} threads aren't a multiple of the pattern's {it.pattern.period}"
    :gradient(_) => "It starts black and ends white"
    :transform(it) if not it.is_upright() => "It turns the picture by {it.angle}°"
    :transform(_) => "It ends partway through a copy of the picture"
    else => panic("no other kind of node leaves a seam")
  }

  "{cause}, so its {edges(seams)} don't meet."
}

table edges(seams: Seams) -> Str {
  :left_and_right => "left and right edges"
  :top_and_bottom => "top and bottom edges"
  :all_four       => "opposite edges"
}

expect [40, -5, 0].map(tenths) == ["4", "-0.5", "0"]

test "every seam has an explanation" (node: Node) {
  expect (flaw(node) is none) == (node.op.seams() is none)
}
