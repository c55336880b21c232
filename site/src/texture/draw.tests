import ./blend { Blend }
import ./colorize { Colorize, Stop }
import ./fixed { scatter }
import ./kind { Kind }

fn painted(color: Int) -> Tile {
  stops: List<Stop> = [Stop { at: 0, color }, Stop { at: 100, color }]
  draw(:colorize(Colorize { stops }), :color, 0, 1, Inputs {})
}

expect painted(0x12c0fe).rgba() == [0x12, 0xc0, 0xfe, 255]
expect draw(:output, :color, 0, 1, Inputs {}).rgba() == [128, 128, 128, 255]

test "grayscale counts green most and blue least" {
  grays = [0xff0000, 0x00ff00, 0x0000ff].map(color => {
    draw(:grayscale, :gray, 0, 1, Inputs { first: painted(color) }).rgba()[0]
  })

  expect grays == [54, 182, 19]
}

test "a blend with no mask blends everywhere, one channel at a time" {
  inputs = Inputs { first: painted(0xc80000), second: painted(0x0000c8) }
  expect draw(:blend(Blend { amount: 25 }), :color, 0, 1, inputs).rgba() == [150, 0, 50, 255]
}

test "a box that may give color is only drawn in gray when that gives the same tile" {
  tile = painted(each(0xc04040, 0x40c040, 0x4040c0, 0x404040))
  inputs = each(Inputs { first: tile }, Inputs { second: tile }, Inputs { third: tile })
  for op in Kind.all.filter(kind => kind.gives != some(:gray)).map(kind => Op(kind)) {
    expect draw(op, medium_needed(op, inputs), 0, 1, inputs) == draw(op, :color, 0, 1, inputs)
  }
}

fn speckles(seed: Seed) -> Tile {
  Tile(:gray, _ => Plane.shaded(8, point => scatter(seed, point.x, point.y)))
}

test "any settings can be drawn" (op: Op, medium: Medium, seed: Seed, is_wired: Bool) {
  tile: Tile? = if is_wired { speckles(seed) } else { none }
  expect draw(op, medium, seed, 8, Inputs { first: tile, second: tile, third: tile }).red.side == 8
}

test "settings that are said to leave a seam make a picture that doesn't repeat" {
  op = each(
    Op.noise(noise.Noise { slant: 50 }),
    Op.noise(noise.Noise { slant: -1 }),
    Op.stripes(stripes.Stripes { tenths_across: 45 }),
    Op.bricks(bricks.Bricks { rows: 5 }),
    Op.weave(weave.Weave { threads: 7 }),
    Op.gradient(gradient.Gradient {}),
    Op.transform(transform.Transform { angle: 30 }),
    Op.transform(transform.Transform { tenths_down: 15 }),
  )
  sources = sources_for(op, :red, Inputs { first: speckles(1) })
  tile = Plane.shaded(32, point => shade(op, 1, sources, point))
  right = Plane.shaded(32, point => shade(op, 1, sources, point.moved(one, 0)))
  below = Plane.shaded(32, point => shade(op, 1, sources, point.moved(0, one)))
  expect op.seams() is not none and op.seams() == space.seams_unless(tile == right, tile == below)
}
