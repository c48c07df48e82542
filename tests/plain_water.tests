// Works out the water on each stretch from the plan and the litres sprayed, so that the ramp limit
// doesn't rest on the depth that a report gives. It shares no code with the library.

import /src/plan { Plan }
import /src/report { Report }
import ./plain_plan { area_of, opposite_of, rank_of, weather_in }

// The weather works in whole millilitres, and keeps the 3,600ths of one for the next second.
data Puddle { area: Int, millilitres: Int, fraction: Int = 0 }

pub type PlainWater { puddles: List<Puddle> }

pub fn PlainWater.new(plan: Plan) -> PlainWater {
  PlainWater {
    puddles: plan.stretches.map(stretch => {
      area = area_of(plan, stretch)
      Puddle { area, millilitres: stretch.water * area }
    }),
  }
}

// Returns a stretch's microns of water, rounded up.
pub fn PlainWater.depth(self, at: Int) -> Int {
  puddle = @puddles[at]
  (puddle.millilitres + puddle.area - 1) / puddle.area
}

pub fn PlainWater.pass_weather(edit self, plan: Plan, second: Int) {
  weather = weather_in(plan, second)
  for at, edit puddle in @puddles {
    puddle.fraction += (weather.rain - weather.evaporation) * puddle.area
    gained = puddle.fraction / 3600
    puddle.fraction -= gained * 3600
    soaked = plan.stretches[at].soaked_at * puddle.area
    puddle.millilitres = max(0, min(puddle.millilitres + gained, soaked))
  }
}

// Adds what the carts sprayed between two reports that are a second apart.
pub fn PlainWater.check_spray(edit self, plan: Plan, before: Report, after: Report) {
  was = @puddles
  numbers = List.filled_by(plan.carts.size, number => number)
  for number in numbers.sorted_by(number => rank_of(plan.carts[number])) {
    :spraying(at) = before.carts[number].place else continue
    sprayed = after.carts[number].sprayed - before.carts[number].sprayed
    @pour(plan, at, sprayed, plan.carts[number].overspray)
  }

  for at, stretch in after.stretches {
    sprayed = stretch.sprayed - before.stretches[at].sprayed
    expect sprayed == @puddles[at].millilitres - was[at].millilitres
    expect stretch.water == @depth(at)

    if sprayed > 0 and plan.stretches[at].ramp is some(ramp) {
      expect @puddles[at].millilitres <= ramp.water_limit * @puddles[at].area
    }
  }
}

// The opposite stretch gets its share of what left a tank, as far as it has room.
fn PlainWater.pour(edit self, plan: Plan, at: Size, millilitres: Int, overspray: Int) {
  var across = 0
  if opposite_of(plan, at) is some(opposite) {
    edit puddle = @puddles[opposite]
    across = millilitres * overspray / 100
    if plan.stretches[opposite].ramp is some(ramp) {
      across = min(across, max(0, ramp.water_limit * puddle.area - puddle.millilitres))
    }

    puddle.millilitres += across
  }

  @puddles[at].millilitres += millilitres - across
}
