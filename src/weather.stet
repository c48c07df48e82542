import ./units { MetresPerSecond, MicronsPerHour }

// The weather over the whole mine.
pub data Weather {
  // How fast a road dries. A summer afternoon in the Pilbara is about 1,200.
  evaporation: MicronsPerHour,
  rain: MicronsPerHour = 0,
  // How fast the air moves toward the east. A wind from the east is negative.
  wind_east: MetresPerSecond = 0.0,
  // How fast the air moves toward the north.
  wind_north: MetresPerSecond = 0.0,
}

// Returns the microns that a road gains in an hour, which is negative while it dries.
pub fn Weather.wetting_rate(self) -> Int { @rain - @evaporation }
