fn color(distance: F64?, time: DipTime) -> List<u8> {
  total = dose(Patch { distance, uptake: 1, is_pinched: false }, time)
  List.filled_by(3, at => color_byte(at, total, light_of(1)))
}

const bare: List<u8> = [243, 239, 228]

expect color(none, each(0s, 10m, Duration.from_seconds(Int.max_value()))) == bare
expect color(0.0, 0s) == bare
expect color(25.0, 10m) == bare
expect color(0.0, Duration.from_seconds(Int.max_value())) == [2, 12, 44]

test "ten minutes make the surface deep blue, and it pales with the distance" {
  [red, green, blue] = color(0.0, 10m) else panic("a color has three parts")
  expect red < 30 and red < green < blue and blue > 80

  distance = F64(each(0..20))
  expect color(distance, 10m)[0] < color(distance + 1.0, 10m)[0]
}

test "a longer dip is darker" {
  time = 1m * each(1..30)
  expect color(5.0, time * 2)[0] < color(5.0, time)[0]
}
