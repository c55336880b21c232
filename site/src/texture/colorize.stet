// Paints a mask, by giving each of its levels a color.
import json { Json }
import ./fixed { Level, Percent, from_byte, from_percent, mix, ramp, to_byte }

pub table Channel | shift: Int {
  red             | 16
  green           | 8
  blue            | 0
}

// A color as it's written in CSS, such as 0xff8800.
pub type Color = Int where 0 <= it <= 0xffffff

pub data Stop is Json { at: Percent, color: Color }

pub const fewest_stops = 2
pub const most_stops = 8

// The stops are in no order, so that one can be slid past another.
pub data Colorize is Json {
  stops: List<Stop> = [Stop { at: 0, color: 0x1d3557 }, Stop { at: 100, color: 0xf4d9a6 }],
} where fewest_stops <= stops.size <= most_stops

pub fn Colorize.apply(self, channel: Channel, level: Level) -> Level {
  var below: Stop? = none, above: Stop? = none
  for stop in @stops {
    if from_percent(stop.at) <= level {
      if stop.at >= (below?.at else 0) { below = stop }
    } else if stop.at < (above?.at else 101) {
      above = stop
    }
  }

  from = below else above else panic("there are always stops")
  to = above else from
  amount = ramp(level, from_percent(from.at), from_percent(to.at))
  mix(channel.of(from.color), channel.of(to.color), amount)
}

pub fn Colorize.color_at(self, at: Percent) -> Color {
  Channel.all.sum(channel => Int(to_byte(@apply(channel, from_percent(at)))) << channel.shift)
}

// Adds a stop as far as possible from the others, in the color that's already there.
pub fn Colorize.with_another_stop(self) -> Colorize {
  if @stops.size == most_stops { return self }
  var at: Percent = 0
  for place in 1..=100 {
    if @room_at(place) > @room_at(at) { at = place }
  }

  Colorize { stops: @stops + [Stop { at, color: @color_at(at) }] }
}

fn Colorize.room_at(self, at: Percent) -> Int {
  @stops.map(stop => (stop.at - at).abs()).min() else 0
}

pub fn Colorize.with_stop(self, index: Size, stop: Stop) -> Colorize {
  var stops = @stops
  stops[index] = stop
  Colorize { stops }
}

pub fn Colorize.without_stop(self, index: Size) -> Colorize {
  if @stops.size == fewest_stops { return self }
  Colorize { stops: @stops[..index] + @stops[index + 1..] }
}

fn Channel.of(self, color: Color) -> Level { from_byte(u8.wrap(color >> @shift)) }

pub fn to_css(color: Color) -> Text { "#{color.hex(6)}" }

pub fn from_css(text: Str) -> Color? { Color.of(try (try text.strip_prefix("#")).parse_digits(16)) }
