// A train, as its designer describes it. The ranges are far wider than any railway needs. They
// catch a number in the wrong unit, and keep the simulation's floats finite.
import json { Json }

pub const gravity = 9.80665

pub type Kmh = Int where 1 <= it <= 1000
pub type TrainLength = Int where 10 <= it <= 10_000
type Tonnes = F64 where 20.0 <= it <= 100_000.0, "must be 20 to 100000"
type Motors = Int where 1 <= it <= 1000
type Kilonewtons = F64 where 1.0 <= it <= 10_000.0, "must be 1 to 10000"
type Kilowatts = F64 where 10.0 <= it <= 200_000.0, "must be 10 to 200000"
type AuxiliaryKilowatts = F64 where 0.0 <= it <= 20_000.0, "must be 0 to 20000"
type Percent = F64 where 0.0 <= it <= 100.0, "must be 0 to 100"
type Efficiency = F64 where 1.0 <= it <= 100.0, "must be 1 to 100"
type ConstantDrag = F64 where 0.0 <= it <= 1_000_000.0, "must be 0 to 1000000"
type LinearDrag = F64 where 0.0 <= it <= 1000.0, "must be 0 to 1000"
type AirDrag = F64 where 0.0 <= it <= 10.0, "must be 0 to 10"

// The Davis equation: the resistance on level track in the open air is the sum of these terms.
pub data Drag { constant_n: ConstantDrag, n_per_kmh: LinearDrag, n_per_kmh_squared: AirDrag }

pub data Train {
  name: Text,
  mass_t: Tonnes,
  rotating_mass_percent: Percent = 0.0,  // the extra inertia of the wheels and motors
  length_m: TrainLength,
  top_speed_kmh: Kmh,
  motors: Motors,
  pulling_force_kn: Kilonewtons,  // of all the motors, until their power runs out
  power_kw: Kilowatts,            // of all the motors, at the wheels
  brake_force_kn: Kilonewtons,
  drag: Drag,
  efficiency_percent: Efficiency = 100.0,  // from the wire to the wheels
  regeneration_percent: Percent = 0.0,     // the share of the brakes' work that returns to the wire
  auxiliary_kw: AuxiliaryKilowatts = 0.0,
}

pub Train is Json

pub fn parse(source: [u8]) -> Train { json.decode_strict<Train>(source, accepts_non_finite: false) }
