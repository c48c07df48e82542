// Works out the water on each stretch from the plan and the litres sprayed, so that the ramp limit
// doesn't rest on the depth that a report gives. It shares no code with the library.

import /src/plan { Plan }
import /src/report { Report }
import ./pits { area_of, weather_in }

// The weather works in whole millilitres, and keeps the 3,600ths of one for the next second.
data Puddle { area: Int, millilitres: Int, fraction: Int = 0 }

pub type PlainWater { puddles: List<Puddle> }

pub fn PlainWater.new(plan: Plan) -> PlainWater {
  PlainWater {
    puddles: plan.stretches.map(stretch => {
      area = area_of(plan, stretch)
      Puddle { area, millilitres: stretch.water * area }
    }),
  }
}

// Returns a stretch's microns of water, rounded up.
pub fn PlainWater.depth(self, at: Int) -> Int {
  puddle = @puddles[at]
  (puddle.millilitres + puddle.area - 1) / puddle.area
}

pub fn PlainWater.pass_weather(edit self, plan: Plan, second: Int) {
  weather = weather_in(plan, second)
  for at, edit puddle in @puddles {
    puddle.fraction += (weather.rain - weather.evaporation) * puddle.area
    gained = puddle.fraction / 3600
    puddle.fraction -= gained * 3600
    soaked = plan.stretches[at].soaked_at * puddle.area
    puddle.millilitres = max(0, min(puddle.millilitres + gained, soaked))
  }
}

// Adds what the carts sprayed between two reports that are a second apart.
pub fn PlainWater.check_spray(edit self, plan: Plan, before: Report, after: Report) {
  for at, stretch in after.stretches {
    sprayed = stretch.sprayed - before.stretches[at].sprayed
    @puddles[at].millilitres += sprayed
    expect stretch.water == @depth(at)

    if sprayed > 0 and plan.stretches[at].ramp is some(ramp) {
      expect @puddles[at].millilitres <= ramp.water_limit * @puddles[at].area
    }
  }
}
