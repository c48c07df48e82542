import /tests/pits { roads_between }
import ../layout { Layout }
import ./passes { Pass, passes_of }
import ./prospects { Drive, StretchProspect, joined }
import ./water_drives { benefit_of_fetching }

// Stretches 0 to 3 go from junction 0 out to 1 and 2 and back, and 4 and 5 go out to 3 and back.
// Stretch 6 goes to 4, which has no way back, and 7 comes from 5, which can't be reached.
const ends: [(Size, Size); 8] = [(0, 1), (1, 2), (2, 1), (1, 0), (0, 3), (3, 0), (0, 4), (5, 0)]

// Each stretch is a link of its own, unless they're drawn much shorter.
fn pit(metres: Int = 1000) -> Routes {
  Layout.of(roads_between(List.filled_by(6, at => at * metres), ends, 36)).routes
}

// Each stretch takes 100 seconds, and those with a saving need a litre.
fn offering(savings: [(Size, F64)]) -> List<StretchProspect> {
  var prospects = List.filled(ends.size, StretchProspect { drive: Drive { seconds: 100 } })
  for (stretch, saving) in savings { prospects[stretch].need = Need { millilitres: 1000, saving } }
  prospects
}

fn trip_in(routes: Routes, prospects: [StretchProspect], millilitres: Size) -> Trip? {
  best_trip(routes, joined(routes.links, prospects), 0, Payload { millilitres, fill_per_second: 1 })
}

fn passes(prospects: [StretchProspect], millilitres: Size, metres: Int = 1000) -> List<Pass> {
  routes = pit(metres)
  passes_of(trip_in(routes, prospects, millilitres) else return [], routes.links, prospects)
}

fn trip(prospects: [StretchProspect], millilitres: Size = 9000) -> List<Size> {
  passes(prospects, millilitres).map(pass => pass.stretch)
}

test "a cart goes where it saves the most" {
  expect trip(offering([(0, 50.0), (4, 60.0)])) == [4]
  expect trip(offering([(0, 70.0), (4, 60.0)])) == [0]
  expect trip(offering([])).is_empty()
}

test "a far stretch has to be worth the longer drive" {
  expect trip(offering([(1, 100.0), (4, 60.0)])) == [4]
  expect trip(offering([(1, 120.0), (4, 60.0)])) == [0, 1]
}

test "what's sprayed on the way counts, as far as the water goes" {
  prospects = offering([(0, 58.0), (1, 58.0), (4, 60.0)])
  expect trip(prospects, 2000) == [0, 1]
  expect trip(prospects, 1500) == [4]
}

test "a stretch on the way gets only the water that a needier one can spare" {
  expect passes(offering([(0, 10.0), (1, 500.0)]), 1300)
    == [Pass { stretch: 0, millilitres: 300 }, Pass { stretch: 1, millilitres: 1000 }]
}

test "a stretch on the way has to save enough for the time that its water takes to replace" {
  // The trip saves 2 truck seconds a second without it, and its litre takes a second to replace.
  expect passes(offering([(0, 1.9), (1, 442.0)]), 9000)[0].millilitres == 0
  expect passes(offering([(0, 2.1), (1, 442.0)]), 9000)[0].millilitres == 1000
}

test "a cart stays put if it would hold trucks up for longer than it saves them" {
  var prospects = offering([(1, 60.0)])
  for edit prospect in prospects {
    prospect.drive = Drive { seconds: 100, lag: 40.0, trucks_per_second: 0.02 }
  }

  // Over both stretches it lags by 80 seconds, so 1.6 trucks lose 40 seconds each on average.
  expect trip(prospects).is_empty()
  prospects[1].need.saving = 65.0
  expect trip(prospects) == [0, 1]
}

test "a cart isn't sent where it can't go, or can't come back from" {
  expect trip(offering([(6, 900.0), (7, 900.0), (4, 5.0)])) == [4]
}

test "a drive for water is weighed against all the trips that the tankful would last for" {
  // The drive out on stretch 4 costs 100 truck seconds. Stretches 0 and 3 take a trip each.
  var prospects = offering([(0, 90.0), (3, 20.0)])
  prospects[4].drive = Drive { seconds: 100, lag: 100.0, trucks_per_second: 0.02 }
  (millilitres, is_worth_it) = each((1000, false), (1400, false), (1600, true), (9000, true))
  tankful = Payload { millilitres, fill_per_second: 1 }
  benefit = benefit_of_fetching(pit(), joined(pit().links, prospects), Way { links: [4] }, tankful)
  expect (benefit is not none) == is_worth_it
}

test "a cart drives a link whole, and its water goes first to the stretch that needs it most" {
  expect passes(offering([(0, 500.0)]), 1300, metres: 100)
    == [Pass { stretch: 0, millilitres: 1000 }, Pass { stretch: 1 }]
  expect passes(offering([(0, 10.0), (1, 500.0)]), 1300, metres: 100)
    == [Pass { stretch: 0, millilitres: 300 }, Pass { stretch: 1, millilitres: 1000 }]
}

test "a trip is expected to do as much, whether or not its stretches are joined" {
  var prospects = offering([(0, 100.0), (1, 500.0)])
  for edit prospect in prospects {
    prospect.drive = Drive { seconds: 100, lag: 32.0, trucks_per_second: 0.125 }
  }

  expect trip_in(pit(each(100, 1000)), prospects, 9000)?.benefit
    == Benefit { gain: 600.0 - 256.0, seconds: 222.0 }
}
