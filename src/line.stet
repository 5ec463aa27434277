// A railway line. Positions are in metres, and the train's nose goes from 0 to `length_m`.
import json { Json }
import ./train { Kmh }

pub const max_length_m = 10_000_000
const max_stops = 50
const min_leg_m = 100

pub type Position = Int where 0 <= it <= max_length_m
pub type LineLength = Int where 100 <= it <= max_length_m
pub type StartKmh = Int where 0 <= it <= 1000
type PerMille = F64 where -200.0 <= it <= 200.0, "must be -200 to 200"
type DragFactor = F64 where 1.0 <= it <= 10.0, "must be 1 to 10"
type DwellSeconds = Int where 0 <= it <= 3600

pub data Limit { from_m: Position, to_m: Position, kmh: Kmh }
  where from_m < to_m, "must end after it starts"

// A positive gradient climbs.
pub data Gradient { from_m: Position, to_m: Position, per_mille: PerMille }
  where from_m < to_m, "must end after it starts"

// A tunnel multiplies the air drag on the part of the train that's inside it.
pub data Tunnel { from_m: Position, to_m: Position, drag_factor: DragFactor }
  where from_m < to_m, "must end after it starts"

// The nose halts at `at_m`, waits, and starts from rest.
pub data Stop { name: Text, at_m: Position, dwell_s: DwellSeconds }

// The nose starts at `from_m`, and halts at `to_m`, which is the leg's platform.
pub data Leg { from_m: Position, to_m: Position } where from_m < to_m

pub data Line {
  name: Text,
  length_m: LineLength,
  start_kmh: StartKmh = 0,  // as the nose passes 0
  limits: List<Limit>,      // These may overlap, and then the lowest applies.
  gradients: List<Gradient> = [],
  tunnels: List<Tunnel> = [],
  stops: List<Stop> = [],  // These may be in any order.
}
  where limits.all(limit => limit.to_m <= length_m), "has a limit that ends past the platform",
    gradients.all(each => each.to_m <= length_m), "has a gradient that ends past the platform",
    tunnels.all(tunnel => tunnel.to_m <= length_m), "has a tunnel that ends past the platform",
    are_apart(gradients.map(each => (each.from_m, each.to_m))), "has gradients that overlap",
    are_apart(tunnels.map(each => (each.from_m, each.to_m))), "has tunnels that overlap",
    stops.size <= max_stops, "has more than 50 stops",
    stops.all(stop => min_leg_m <= stop.at_m <= length_m - min_leg_m),
    "has a stop that isn't on the line and at least 100 m from both ends",
    are_apart(stops.map(stop => (stop.at_m, stop.at_m + min_leg_m))),
    "has stops that are less than 100 m apart"

pub Line is Json

pub fn Line.end_to_end(self) -> Leg { Leg { from_m: 0, to_m: @length_m } }

// Every leg but the first starts from a stop.
pub fn Line.start_kmh_of(self, leg: Leg) -> StartKmh {
  if leg.from_m == 0 { @start_kmh } else { 0 }
}

pub fn Line.stops_in_order(self) -> List<Stop> { @stops.sorted_by(stop => stop.at_m) }

// Each leg ends at the next stop, and the last at the line's end.
pub fn Line.legs(self) -> List<Leg> {
  claim result.size == @stops.size + 1
  claim result[0].from_m == 0 and result[@stops.size].to_m == @length_m
  claim every k in 1..result.size { result[k - 1].to_m == result[k].from_m }
  claim every stop in @stops {
    any leg in result { leg.to_m == stop.at_m }
  }

  stops = @stops_in_order()
  List.filled_by(stops.size + 1, k => {
    Leg { from_m: stops.get(k - 1)?.at_m else 0, to_m: stops.get(k)?.at_m else @length_m }
  })
}

fn are_apart(spans: [(Int, Int)]) -> Bool {
  in_order = spans.sorted()
  for i in 1..in_order.size {
    if in_order[i].0 < in_order[i - 1].1 { return false }
  }

  true
}

pub fn parse(source: [u8]) -> Line { json.decode_strict<Line>(source, accepts_non_finite: false) }
