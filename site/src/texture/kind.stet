// The kinds of box, and the sockets that each one has.
import ./tile { Medium }

// `gives` is none for a box that can work on either medium, and gives what it works on.
pub table Kind | label: Str   | gives: Medium? {
  noise        | "Noise"      | :gray
  cells        | "Cells"      | :gray
  stripes      | "Stripes"    | :gray
  bricks       | "Bricks"     | :gray
  weave        | "Weave"      | :gray
  dots         | "Dots"       | :gray
  gradient     | "Gradient"   | :gray
  blur         | "Blur"       | none
  warp         | "Warp"       | none
  transform    | "Transform"  | none
  heal         | "Heal edges" | none
  threshold    | "Threshold"  | :gray
  levels       | "Levels"     | :gray
  bands        | "Bands"      | :gray
  colorize     | "Colorize"   | :color
  blend        | "Blend"      | none
  light        | "Light"      | :color
  grayscale    | "Grayscale"  | :gray
  output       | "Final tile" | none
}

pub const most_sockets = 3
pub type SocketIndex = Int where 0 <= it < most_sockets

// `takes` is none for a socket that takes whichever medium its box gives.
pub data Socket { label: Literal, takes: Medium? = none }

pub fn Kind.sockets(self) -> List<Socket> {
  claim result.size <= most_sockets

  match self {
    :noise | :cells | :stripes | :bricks | :weave | :dots | :gradient => []
    :blur | :transform | :heal | :output => [Socket { label: "Source" }]
    :threshold | :levels | :bands | :colorize => [Socket { label: "Mask", takes: :gray }]
    :grayscale => [Socket { label: "Picture", takes: :color }]
    :warp => [Socket { label: "Source" }, Socket { label: "Guide", takes: :gray }]
    :light => [Socket { label: "Picture" }, Socket { label: "Height", takes: :gray }]
    :blend => [
      Socket { label: "Base" },
      Socket { label: "Top" },
      Socket { label: "Mask", takes: :gray },
    ]
  }
}

// Each of these gives the medium that its first socket takes, so it can hand that on unchanged.
pub table can_be_bypassed(kind: Kind) -> Bool {
  :blend or :warp or :blur or :transform or :heal => true
  :threshold or :levels or :bands or :light => true
  _                                         => false
}

// What a box does to a seam that comes in along the edges of its input.
pub type Handling = leaves_it | moves_it_inside | hides_it

pub table handling(kind: Kind) -> Handling {
  :blur or :warp or :transform or :light => :moves_it_inside
  :heal                                  => :hides_it
  _                                      => :leaves_it
}
