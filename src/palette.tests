// The other tests take their colors from the palette, so they'd pass if two were the same.
test "whatever has its own meaning has its own color" {
  var colors: List<Color> = [
    empty_bore,
    seasonal_water,
    lasting_water,
    pipe,
    alarm.background,
    :usual,
  ]
  tapers: List<Taper?> = [none, some(:to_left), some(:to_right)]
  for material in Material.all {
    for taper in tapers {
      colors.extend([shade(material, taper), pale_shade(material, taper)])
    }
  }

  expect colors.all(color => colors.count(other => other == color) == 1)
}

test "the alarm is red" {
  expect alarm.background is :rgb(red, green, blue) and red > 150 and max(green, blue) < 60
}
