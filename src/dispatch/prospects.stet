// What each piece of road offers a particular cart. A road gives its stretch's prospect, and those
// are joined into their links', by which trips are chosen.

import ../layout/links { Link }

// What it takes for the cart to drive a piece of road.
pub data Drive {
  seconds: u32,
  // How much longer that is than a truck would take.
  lag: F64 = 0.0,
  trucks_per_second: F64 = 0.0,
}

// The water that a piece of road should get, which is none if it should be left alone.
pub data Need {
  millilitres: Size = 0,
  // The truck seconds that this water would save, less its price.
  saving: F64 = 0.0,
}

pub fn Need.saving_per_millilitre(self) -> F64 {
  if @millilitres == 0 { 0.0 } else { @saving / F64(@millilitres) }
}

// Returns the places from 0 up to `count`, with those where water saves the most first.
pub fn neediest_first(count: Size, need_at: fn(Size) -> Need) -> List<Size> {
  places = List.filled_by(count, place => Size(place))
  places.sorted_by(place => -need_at(place).saving_per_millilitre())
}

pub data StretchProspect { drive: Drive, need: Need = Need {} }

pub data LinkProspect { from: Size, to: Size, drive: Drive, need: Need }

pub fn joined(links: [Link], stretches: [StretchProspect]) -> List<LinkProspect> {
  links.map(link => LinkProspect.of(link, stretches))
}

// Adds up the prospects of a link's stretches.
fn LinkProspect.of(link: Link, stretches: [StretchProspect]) -> LinkProspect {
  (from, to) = (link.from, link.to)
  if link.stretches is [only] {
    return LinkProspect { from, to, drive: stretches[only].drive, need: stretches[only].need }
  }

  var drive = Drive { seconds: link.seconds(at => stretches[at].drive.seconds) }
  var need = Need {}, trucks_met = 0.0
  for at in link.stretches {
    part = stretches[at]
    drive.lag += part.drive.lag
    trucks_met += part.drive.trucks_per_second * part.drive.lag
    need.millilitres += part.need.millilitres
    need.saving += part.need.saving
  }

  if drive.lag > 0.0 { drive.trucks_per_second = trucks_met / drive.lag }
  LinkProspect { from, to, drive, need }
}
