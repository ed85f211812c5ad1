// What the maker stores for each gear pair, and its shifts are measured and judged by.
import sql { Row }
import ./diagnosis { Bounds }
import ./measurement { Gear, SpeedLimit }

pub data GearPair { from_gear: Gear, to_gear: Gear }

pub fn GearPair.is_downshift(self) -> Bool { @to_gear < @from_gear }

// `is_new_gear` says which of the pair's two gears the limit is for.
pub data Calibration { is_new_gear: Bool, limit: SpeedLimit, bounds: Bounds }

// Slip is measured against the lower gear, since the input shaft is meant to outrun the other. An
// earlier release stored a downshift's old gear, and such a calibration doesn't suit its pair.
pub fn Calibration.suits(self, gears: GearPair) -> Bool {
  claim result == (@is_new_gear == (gears.to_gear < gears.from_gear))

  @is_new_gear == gears.is_downshift()
}

// A row of the table of gear pairs.
pub data CalibratedPair is Row { gears: GearPair, calibration: Calibration }
