const calm = Weather { evaporation: 0 }
const origin = vec3(0.0, 0.0, 0.0)

fn Air.level_at(self, point: Point) -> F64 { level_of(@wisps_at(point)) }

fn one_puff_after(weather: Weather, seconds: Int) -> Air {
  var air = Air.new()
  air.raise(7, origin, 1440.0, 0.5)
  for _ in 0..seconds { air.blow(weather) }
  air
}

test "a puff remembers its source, and what a dry road would have given" {
  expect one_puff_after(calm, 0).wisps_at(origin)
    == [Wisp { source: 7, level: 5.0, dry_level: 10.0 }]
}

test "a cart's dust is seen, but isn't a risk of leaving the road dry" {
  var air = Air.new()
  air.raise(7, origin, 1440.0, 0.5, is_from_cart: true)
  expect air.wisps_at(origin) == [Wisp { source: 7, level: 5.0, dry_level: 0.0 }]
}

test "a puff spreads and thins" {
  (fresh, older) = (one_puff_after(calm, 0), one_puff_after(calm, 30))
  beside = vec3(0.0, 20.0, 0.0)
  expect fresh.level_at(beside) == 0.0 and older.level_at(beside) > 0.0
  expect older.level_at(origin) < fresh.level_at(origin) / 10.0
}

test "a puff drifts with the wind, and not up to the bench above" {
  air = one_puff_after(Weather { ..calm, wind_east: 5.0, wind_north: -10.0 }, 20)
  expect air.level_at(vec3(100.0, -200.0, 0.0)) == one_puff_after(calm, 20).level_at(origin)
  expect air.level_at(origin) == 0.0 and air.level_at(vec3(100.0, -200.0, 30.0)) == 0.0
}

test "a puff settles in a minute, and is forgotten" {
  expect one_puff_after(calm, 59).level_at(origin) > 0.0
  expect one_puff_after(calm, 60).squares.is_empty()
}

data Gust { east: i8, north: i8, wind_east: i8, wind_north: i8, seconds: u8 }

test "the grid agrees with a plain list of puffs that each move" (gusts: List<Gust>) {
  var air = Air.new(), plain = List<(Point, F64)>()
  for gust in gusts {
    point = vec3(F64(gust.east), F64(gust.north), 0.0)
    air.raise(0, point, 1000.0, 1.0)
    plain.push((point, 0.0))

    wind = vec3(F64(gust.wind_east) / 8.0, F64(gust.wind_north) / 8.0, 0.0)
    for _ in 0..gust.seconds % 40 {
      air.blow(Weather { ..calm, wind_east: wind.x, wind_north: wind.y })
      plain = plain.map(((centre, age)) => (centre + wind, age + 1.0))
    }

    for probe in [point, plain[plain.size - 1].0 + vec3(-9.0, 9.0, 1.0)] {
      var expected = 0.0
      for (centre, age) in plain {
        radius = 12.0 + age / 2.0
        shape = max(0.0, 1.0 - ((probe - centre).length() / radius).powi(2))
        expected += 1000.0 / radius.powi(2) * shape * max(0.0, 1.0 - age / 60.0)
      }

      expect (air.level_at(probe) - expected).abs() < 1e-9
    }
  }
}
