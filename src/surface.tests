fn patch(water: Microns) -> Surface {
  Surface.new(Stretch { from: 0, to: 1, speed: 36, width: 1, water }, 1)
}

fn depth_after(water: Microns, weather: Weather, seconds: Int) -> Int {
  var surface = patch(water)
  for _ in 0..seconds { surface.expose(weather) }
  surface.depth()
}

test "a road dries at the given rate, even by less than a millilitre a second" {
  expect depth_after(1000, Weather { evaporation: 700 }, 1800) == 650
}

test "a road dries no further than dry" {
  expect depth_after(100, Weather { evaporation: 700 }, 1800) == 0
}

test "rain wets a road by what doesn't evaporate, until it runs off" {
  storm = Weather { evaporation: 200, rain: 6200 }
  expect depth_after(0, storm, 600) == 1000
  expect depth_after(0, storm, 3600) == 3000
}
