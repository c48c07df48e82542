import random

const bore = Supply { junction: 0, capacity: 50_000, fill_per_second: 100, level: 30_000 }

fn wanting(litres: Size, arrives_in: Size = 0) -> Caller {
  Caller { cart: Cart { start: 0, capacity: 50_000 }, junction: 0, room: litres * 1000, arrives_in }
}

fn offered(litres: Size, seconds: Int) -> Offer { Offer { millilitres: litres * 1000, seconds } }

test "an offer counts the drive and the filling, and a rest only if the cart is left short" {
  expect unlimited_offer(wanting(20_000, 60)) == offered(20_000, 160)
  expect offer_from(Store.new(bore), [], wanting(20_000, 60)) == offered(20_000, 260)
  expect offer_from(Store.new(bore), [], wanting(40_000, 60)) == offered(30_000, 381)
}

test "a cart expects to wait for those that arrive no later, and to get what they leave" {
  store = Store.new(bore)
  expect offer_from(store, [wanting(5000)], wanting(20_000, 10)) == offered(20_000, 250)
  expect offer_from(store, [wanting(25_000, 10)], wanting(20_000, 10)) == offered(5000, 331)
  expect offer_from(store, [wanting(30_000, 10)], wanting(20_000, 10)) is none
}

test "a cart doesn't wait for one that's further away, and doesn't drive to take its water" {
  store = Store.new(bore)
  expect offer_from(store, [wanting(10_000, 900)], wanting(20_000, 10)) == offered(20_000, 210)
  expect offer_from(store, [wanting(25_000, 900)], wanting(20_000, 10)) == offered(5000, 210)
  expect offer_from(store, [wanting(30_000, 900)], wanting(20_000, 10)) is none
  expect offer_from(store, [wanting(30_000, 900)], wanting(20_000)) == offered(20_000, 200)
}

test "an empty store offers what will have flowed in and been kept" {
  (capacity, litres) = each((50_000, 61), (10, 10))
  store = Store.new(Supply { ..bore, capacity, level: 0, inflow: 3600 })
  expect offer_from(store, [], wanting(20_000, 60)) == offered(litres, 81)
}

// Runs a store a second at a time, and returns what the last of these carts gets, and when.
fn plain_offer(take store: Store, callers: [Caller]) -> Offer? {
  var offer = Offer { millilitres: 0, seconds: 0 }
  for caller in callers {
    rate = min(store.supply.fill_per_second, caller.cart.fill_per_second) * 1000
    offer.millilitres = 0
    while offer.millilitres < caller.room {
      store.flow_in()
      offer.seconds += 1
      if offer.seconds <= caller.arrives_in { continue }
      taken = min(min(rate, store.level), caller.room - offer.millilitres)
      store.draw(taken)
      offer.millilitres += taken
      if taken < rate { break }
    }
  }

  if offer.millilitres < callers[callers.size - 1].room { offer.seconds += 20 }
  if offer.millilitres > 0 { offer } else { none }
}

test "a cart that comes last expects just what the store would give, second by second" (seed: u64) {
  set_time_limit(120s)
  var rng = random.new(seed)
  for _ in 0..20 {
    (capacity, fill_per_second) = (rng.below(1 << rng.below(8)), rng.between(1, 5))

    // An inflow that's close to the rate brings the rounding of each millilitre into play.
    inflows = [0, rng.below(9), rng.below(20_000), 3600 * fill_per_second - rng.below(9)]
    var store = Store.new(Supply {
      junction: 0,
      capacity,
      fill_per_second,
      level: rng.below(capacity + 1),
      inflow: inflows[rng.below(4)],
    })

    for _ in 0..rng.below(20) { store.flow_in() }
    var callers = List.filled_by(rng.between(1, 5), _ => Caller {
      cart: Cart { start: 0, capacity: 100, fill_per_second: rng.between(1, 6) },
      junction: 0,
      room: rng.between(1, 100) * [1, 999, 1000][rng.below(3)],
      arrives_in: rng.below(2) * rng.below(60),
    })

    callers.sort_by(caller => caller.arrives_in)
    last = callers.size - 1
    expect offer_from(store, callers[..last], callers[last]) == plain_offer(store, callers)
  }
}
