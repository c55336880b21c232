import math { pi }

expect [0, half, one].map(level => ease(level)) == [0, half, one]
expect ease(one / 4) == one * 5 / 32
expect [0, one / 4, half, one].map(level => peak(level)) == [0, half, one, 0]
expect [5, 10, 15, 30, 35].map(value => ramp(value, 10, 30)) == [0, 0, one / 4, one, one]
expect [9, 10].map(value => ramp(value, 10, 10)) == [0, one]
expect [0, 90, 180, 270, 360].map(sine) == [0, one, 0, -one, 0]

test "the sine and the cosine are close to the real ones" {
  degrees = each(-360..=360)
  radians = F64(degrees) * pi / 180.0
  expect (F64(sine(degrees)) / F64(one) - radians.sin()).abs() < 0.002
  expect (F64(cosine(degrees)) / F64(one) - radians.cos()).abs() < 0.002
}

test "scattered levels fill each quarter of the range about equally" {
  levels = List.filled_by(4096, i => scatter(7, i % 64, i / 64))
  quarter = each(0..4)
  expect 920 < levels.count(level => level * 4 / one == quarter) < 1130
}
