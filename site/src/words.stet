// The sentences in which the page explains itself.
import ./graph/graph { Refusal }
import ./graph/node { Id, Node, largest_seed }
import ./graph/seams { Verdict }
import ./texture/kind { Kind }
import ./texture/space { Seams }

pub table purpose(kind: Kind) -> Str {
  :noise     => "Soft, random clouds. Stretch them for grain or fibers, and slant them so that the streaks lean."
  :cells     => "Irregular cells, for stones, scales and cracks."
  :stripes   => "Stripes, counted along each side. Use both to slant them."
  :bricks    => "Rows of blocks, for walls, planks and floor tiles."
  :weave     => "Threads that pass over and under each other."
  :dots      => "A grid of simple shapes."
  :gradient  => "A fade from black to white."
  :blur      => "Softens its source, or streaks it one way."
  :warp      => "Bends its source by the lights and darks of a guide."
  :transform => "Turns, repeats or shifts its source."
  :heal      => "Fades out a seam. Put it right after the box that makes one."
  :threshold => "Splits a mask into black and white."
  :levels    => "Raises a mask's contrast, or inverts it."
  :bands     => "Turns slopes into contour lines, like the rings in wood."
  :colorize  => "Paints a mask, with a color for each shade of gray."
  :blend     => "Lays the top over the base, wherever the mask is white."
  :light     => "Lights a picture as if it were as bumpy as a mask."
  :grayscale => "Turns a color picture into a gray mask."
  :output    => "Whatever is wired in here is previewed and saved."
}

pub table refusal(reason: Refusal) -> Str {
  :makes_a_loop     => "That wire would make a loop."
  :wrong_medium     => "Gray and color sockets don't join. Put a Colorize or a Grayscale box between them."
  :no_such_node     => "That box isn't there any more."
  :too_many_nodes   => "There's no room for more boxes in this recipe."
  :cant_be_bypassed => "This box can't be bypassed."
}

pub const seed_rule: Text = "A seed is a whole number from 0 to {largest_seed}."

pub fn verdict(found: Verdict) -> Text {
  match found {
    :guaranteed => "Repeats cleanly"
    :healed(culprit) => "Healed seam from {culprit.name()}"
    :seamed(culprit) => "May have a seam from {culprit.name()}"
  }
}

// `tone` is the class that colors it.
pub data Alert { tone: Literal, text: Text }

// All that the page says of the final tile. The warning is for the Save dialog, and the rest is for
// the preview.
pub data Report { headline: Alert, detail: Text, to_mend: Id? = none, warning: Alert? = none }

// There's no verdict if there's no tile.
pub fn report(found: Verdict?) -> Report {
  match found {
    some(:seamed(culprit)) => Report {
      headline: Alert { tone: "danger", text: "{culprit.name()} breaks the guarantee." },
      detail: flaw(culprit) else "",
      to_mend: culprit.id,
      warning: Alert {
        tone: "danger",
        text: "This tile may show a seam, because of {culprit.name()}.",
      },
    }
    some(:healed(culprit)) => {
      headline = Alert { tone: "healed", text: "Healed, but not guaranteed." }
      detail =
        "Heal edges hides a seam from {culprit.name()}. Look along the edges before you use it."
      Report { headline, detail, warning: Alert { ..headline, text: "{headline.text} {detail}" } }
    }
    some(:guaranteed) => Report {
      headline: Alert { tone: "success", text: "Guaranteed to repeat cleanly." },
      detail: "No box leaves a seam that reaches the final tile, whatever the seed.",
    }
    none => Report {
      headline: Alert { tone: "", text: "There's no tile yet." },
      detail: "Drag a wire from the socket on the right of any box to the final tile.",
      warning: Alert {
        tone: "warning",
        text: "Nothing is wired to the final tile, so it's plain gray.",
      },
    }
  }
}

// Says what's wrong with a node's own settings, if anything is.
pub fn flaw(node: Node) -> Text? {
  seams = try node.seams()
  cause: Text = match node.op {
    :noise(it) => "Its Slant ({it.slant}) isn't 0, 100 or -100"
    :stripes(_) => "It ends partway through a stripe"
    :bricks(it) => "It staggers an odd number of rows ({it.rows})"
    :weave(it) => "Its {it.threads} threads aren't a multiple of the pattern's {it.pattern.period}"
    :gradient(_) => "It starts black and ends white"
    :transform(it) if not it.is_upright() => "It turns the picture by {it.angle}°"
    :transform(_) => "It ends partway through a copy of the picture"
    else => panic("no other kind of node leaves a seam")
  }

  "{cause}, so its {edges(seams)} may not meet."
}

table edges(seams: Seams) -> Str {
  :left_and_right => "left and right edges"
  :top_and_bottom => "top and bottom edges"
  :all_four       => "opposite edges"
}

test "every seam has an explanation" (node: Node) {
  expect (flaw(node) is none) == (node.seams() is none)
}
