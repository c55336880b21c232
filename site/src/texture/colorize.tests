const sunset = Colorize {
  stops: [
    Stop { at: 100, color: 0xffffff },
    Stop { at: 20, color: 0x000080 },
    Stop { at: 40, color: 0xc84000 },
  ],
}

test "colors are mixed between the nearest stops, whatever order those are in" {
  expect [0, 20, 30, 40, 100].map(at => sunset.color_at(at))
    == [0x000080, 0x000080, 0x642040, 0xc84000, 0xffffff]
}

test "two stops at the same place make a hard edge" {
  flag = Colorize { stops: [Stop { at: 50, color: 0xff0000 }, Stop { at: 50, color: 0x0000ff }] }
  expect flag.color_at(49) == 0xff0000 and flag.color_at(50) == 0x0000ff
}

test "a new stop goes in the widest gap" {
  expect sunset.with_another_stop().stops.last() == Stop { at: 70, color: sunset.color_at(70) }
}

expect sunset.without_stop(1).stops.map(stop => stop.at) == [100, 40]
expect Colorize {}.without_stop(0) == Colorize {}
expect to_css(0x0080ff) == "#0080ff" and from_css("#0080ff") == 0x0080ff and from_css("red") is none
