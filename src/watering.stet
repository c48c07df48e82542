// Has the mine's carts spray.

part of haulroad

fn Mine.work_carts(edit self) {
  var spraying = List<Size>()
  for number, edit tanker in @tankers {
    if tanker.passes.is_empty() {
      tanker.rest()
    } else if tanker.to_spray > 0 {
      spraying.push(number)
    }
  }

  // Overspray lets two carts wet one ramp at once, and the first gets the last of its room.
  spraying.sort_by(number => @tankers[number].cart.tie_breaker())
  for number in spraying { @spray_step(number) }
}

// Has a cart that's on the road spray the step that it has just taken, if it took one.
fn Mine.spray_step(edit self, number: Size) {
  // **Overspray.** What leaves this cart's tank is on its own stretch or the opposite one.
  claim is_sprayed_by(old @tankers[number], @tankers[number], old @roads, @roads)

  // What its own stretch gets never depends on the opposite one's water or limit.
  claim has_watered_own_stretch(old @tankers[number], @tankers[number], old @roads, @roads)
  claim every other, tanker in @tankers {
    other == number or identical(tanker, (old @tankers)[other])
  }

  edit tanker = @tankers[number]
  at = tanker.passes[0].stretch
  vehicle = @roads[at].lane.vehicle(:cart(number))
  if vehicle.outcome is not some(:drove(_)) { return }

  steps_left = @roads[at].lane.length - vehicle.position
  if @roads[at].opposite is some(across) {
    @roads.edit_two(at, across, (own, opposite) => {
      tanker.spray_wide_step(edit own.surface, edit opposite.surface, steps_left)
    })
  } else {
    tanker.spray_step(edit @roads[at].surface, steps_left)
  }
}

// Puts a cart on the next stretch of its trip, if there is one. The dose is chosen afresh, since
// the weather may have changed on the way.
fn Mine.begin_pass(edit self, number: Size, head_start: HeadStart) {
  // It sets aside no more than it carries, and no more than its heaviest spray over the stretch.
  claim if @tankers[number].passes.first() is some(pass) {
    now = @tankers[number]
    now.to_spray <= min(now.tank.level, now.cart.heaviest_spray * @roads[pass.stretch].surface.area)
  }

  edit tanker = @tankers[number]
  pass = tanker.passes.first() else return
  edit road = @roads[pass.stretch]
  dose = if pass.millilitres > 0 {
    outlook = road.outlook(@driving, @sky.forecast(@seconds))
    road.best_dose(tanker.cart, tanker.water_for_pass(), outlook)
  } else {
    none
  }

  tanker.begin_pass(road.millilitres_for(dose))
  road.lane.enter(:cart(number), head_start: head_start)
}
