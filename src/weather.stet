import ./units { MetresPerSecond, MicronsPerHour, seconds_per_hour }

// The weather over the whole mine.
pub data Weather {
  // How fast a road dries. A summer afternoon in the Pilbara is about 1,200.
  evaporation: MicronsPerHour,
  rain: MicronsPerHour = 0,
  // How fast the air moves toward the east. A wind from the east is negative.
  wind_east: MetresPerSecond = 0.0,
  // How fast the air moves toward the north.
  wind_north: MetresPerSecond = 0.0,
}

// Returns the microns that a road gains in an hour, which is negative while it dries.
pub fn Weather.wetting_rate(self) -> Int { @rain - @evaporation }

// The microns an hour by which rain outdoes evaporation, if it does.
pub spec fn Weather.net_rain(self) -> Int { max(0, @rain - @evaporation) }

pub data WeatherChange {
  // How many seconds into the shift it comes.
  at: Size,
  weather: Weather,
}

// The weather for all time. The changes are in order.
pub data Sky { first: Weather, changes: List<WeatherChange> }

pub spec fn are_in_order(changes: [WeatherChange]) -> Bool {
  every later in 0..changes.size {
    every earlier in 0..later { changes[earlier].at < changes[later].at }
  }
}

// The weather of the latest change that has come by this time.
pub spec fn Sky.in_force(self, seconds: Int) -> Weather {
  @changes.last_where(change => change.at <= seconds)?.weather else @first
}

// The rain that doesn't evaporate between two times, in 3,600ths of a micron.
pub spec fn Sky.rainfall(self, from: Int, until: Int) -> Int {
  range_list(from, until).sum(second => @in_force(second).net_rain())
}

// Returns the weather during the second that follows this many.
pub fn Sky.weather_at(self, seconds: Int) -> Weather {
  claim if are_in_order(@changes) { identical(result, @in_force(seconds)) }

  @after(@changes_by(seconds))
}

fn Sky.changes_by(self, seconds: Int) -> Size {
  @changes.partition_point(change => change.at <= seconds)
}

fn Sky.after(self, changes: Size) -> Weather {
  if changes == 0 { @first } else { @changes[changes - 1].weather }
}

// A forecast looks an hour ahead, in periods of five minutes.
const periods = 12
pub const period_seconds = 300

// The microns that a wet road will gain in each period, or lose if they're negative.
pub type Forecast = [Int; periods]

pub fn Sky.forecast(self, now: Int) -> Forecast {
  var forecast = [0; periods], total = 0
  for period in 0..periods {
    // It's the running total that's rounded, so that slow drying isn't rounded away.
    before = total / seconds_per_hour
    total += @wetting(now + period * period_seconds, now + (period + 1) * period_seconds)
    forecast[period] = total / seconds_per_hour - before
  }

  forecast
}

// Returns what a wet road gains between two times, in 3,600ths of a micron.
fn Sky.wetting(self, from: Int, until: Int) -> Int {
  var total = 0, now = from
  while now < until {
    changes = @changes_by(now)
    next = min(until, @changes.get(changes)?.at else until)
    total += @after(changes).wetting_rate() * (next - now)
    now = next
  }

  total
}
