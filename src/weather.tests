const sun = Weather { evaporation: 1200 }
const shower = Weather { evaporation: 0, rain: 2400 }

const showery = Sky {
  first: sun,
  changes: [WeatherChange { at: 450, weather: shower }, WeatherChange { at: 900, weather: sun }],
}

test "each weather holds from its change until the next" {
  expect [0, 449, 450, 899, 900, 99_999].map(at => showery.weather_at(at))
    == [sun, sun, shower, shower, sun, sun]
}

test "a forecast counts each weather for its part of a period" {
  expect showery.forecast(0)[..4] == [-100, 50, 200, -100]
  expect showery.forecast(450)[..3] == [200, 50, -100]
}

test "a forecast doesn't round slow drying away" {
  expect Sky { first: Weather { evaporation: 7 }, changes: [] }.forecast(0).sum() == -7
}
