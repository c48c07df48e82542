// A stretch while the mine runs, with its water and its traffic.

import ./activity { Activity }
import ./air { Air, Wisp }
import ./dispatch/prospects { Drive, Need, StretchProspect }
import ./geometry { Line, is_distance }
import ./lane { Lane }
import ./layout { StretchLayout }
import ./losses { Losses }
import ./layout/opposites { is_opposite }
import ./outlook { Dose, Outlook }
import ./plan { Cart, Driving, Plan, Stretch }
import ./report { StretchReport }
import ./surface { Surface, dryness }
import ./layout/timetable { is_near_driving_time, owed_after, seconds_allowed }
import ./units { capped_seconds, is_driving_time, millilitres_per_kilolitre, seconds_to_drive }
import ./weather { Forecast }

// How far ahead of a truck its sensor looks. In still air, that's beyond the reach of its own dust.
const sensor_metres = 30.0

// The dust from a metre of dry road, for each km/h and each percent of silt. This sets the scale of
// a DustLevel.
const dust_per_metre = 2.25

pub data Road {
  index: Size,
  stretch: Stretch,
  // The road across the centre line, if there is one.
  opposite: Size?,
  line: Line,
  metres_into_link: Int,
  share_of_section: F64,
  surface: Surface,
  lane: Lane,
  // The truck seconds that the water for each micron of spray is worth.
  price_per_micron: F64,
  lost: Losses = Losses {},
  activity: Activity = Activity {},
}

// Whether its size, its limit, its lane and its opposite are those that the plan gives for the
// stretch.
pub spec fn Road.is_as_planned(self, plan: Plan, stretch: Stretch) -> Bool {
  metres = @line.whole_metres
  @stretch == stretch
    and stretch.from < plan.junctions.size
    and stretch.to < plan.junctions.size
    and is_distance(metres, plan.junctions[stretch.from], plan.junctions[stretch.to])
    and @surface.area == metres * stretch.width
    and @surface.limit == stretch.ramp?.water_limit
    and @lane.speed == stretch.speed
    and is_near_driving_time(@lane.length, metres, stretch.speed)
    and is_driving_time(@lane.gap, plan.driving.gap, stretch.speed)
    and is_opposite(@opposite, stretch, plan.stretches)
}

pub fn Road.new(plan: Plan, index: Size, layout: StretchLayout) -> Road {
  proved require layout.is_as_planned(plan, plan.stretches[index])
  claim result.is_as_planned(plan, plan.stretches[index])

  stretch = plan.stretches[index]
  surface = Surface.new(stretch, layout.line.whole_metres)
  gap = seconds_to_drive(plan.driving.gap, stretch.speed)
  Road {
    index,
    stretch,
    opposite: layout.opposite,
    line: layout.line,
    metres_into_link: layout.metres_into_link,
    share_of_section: layout.share_of_section,
    surface,
    lane: Lane.new(stretch.speed, layout.seconds, gap),
    price_per_micron: plan.water_price * F64(surface.area) / F64(millilitres_per_kilolitre),
  }
}

// Returns the length of that many steps of the lane.
pub fn Road.metres(self, steps: Int) -> F64 { @line.length * F64(steps) / F64(@lane.length) }

// Returns the dust that's seen by a truck at this position on the lane.
pub fn Road.wisps_ahead(self, position: Size, air: Air) -> List<Wisp> {
  air.wisps_at(@line.point_at(@metres(position) + sensor_metres))
}

// Leaves a puff behind each vehicle that has just taken a step.
pub fn Road.raise_dust(self, edit air: Air) {
  for vehicle in @lane.vehicles {
    some(:drove(speed)) = vehicle.outcome else continue
    behind = @line.point_at(@metres(vehicle.position - 1))
    dry_mass = dust_per_metre * @metres(1) * F64(speed * @stretch.silt)
    is_from_cart = vehicle.id is :cart(_)
    air.raise(@index, behind, dry_mass, dryness(@stretch, @surface.depth()), is_from_cart)
  }
}

pub fn Road.outlook(self, driving: Driving, forecast: Forecast) -> Outlook {
  Outlook {
    stretch: @stretch,
    driving,
    forecast,
    activity: @activity,
    depth: @surface.depth(),
    price_per_micron: @price_per_micron,
    least_saving: @share_of_section,
  }
}

// Returns the best spray that a cart with this much water can give, if any would help.
pub fn Road.best_dose(self, cart: Cart, millilitres: Size, outlook: Outlook) -> Dose? {
  claim if result is some(dose) {
    dose.microns <= cart.heaviest_spray and dose.microns * @surface.area <= millilitres
  }

  outlook.best_dose(min(cart.heaviest_spray, millilitres / @surface.area))
}

pub fn Road.millilitres_for(self, dose: Dose?) -> Size { (dose?.microns else 0) * @surface.area }

pub fn Road.prospect(self, cart: Cart, dose: Dose?) -> StretchProspect {
  StretchProspect {
    drive: Drive {
      seconds: @seconds_for(cart),
      lag: F64(@lane.length) * max(0.0, F64(@stretch.speed) / F64(cart.speed) - 1.0),
      trucks_per_second: @activity.traffic / F64(@lane.length),
    },
    need: Need { millilitres: @millilitres_for(dose), saving: dose?.saving else 0.0 },
  }
}

// Estimates a cart's time on this road, including its wait behind any trucks that load or tip here.
pub fn Road.seconds_for(self, cart: Cart) -> u32 {
  speed = min(cart.speed, @stretch.speed)
  drive = seconds_allowed(@line.whole_metres, speed, owed_after(@metres_into_link, speed))
  wait = @lane.vehicles.sum(vehicle => vehicle.stop_seconds)
  capped_seconds(max(drive, wait))
}

// Estimates the time that a cart still needs from this position on the lane.
pub fn Road.seconds_left(self, cart: Cart, position: Size) -> Size {
  max(1, Int(@seconds_for(cart)) * (@lane.length - position) / @lane.length)
}

pub fn Road.report(self) -> StretchReport {
  StretchReport {
    water: @surface.depth(),
    sprayed: @surface.sprayed,
    lost: @lost,
    traffic: @lane.vehicles.map(vehicle => vehicle.id),
  }
}
