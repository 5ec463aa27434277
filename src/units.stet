// How quantities are printed.
import ./runs { TenthsOfKmh }

// This is the form that `--time` reads.
pub fn time(seconds: Int) -> Text {
  require seconds >= 0

  (hours, minutes, rest) = (seconds / 3600, seconds / 60 % 60, (seconds % 60).zero_pad(2))
  if hours > 0 { "{hours}h{minutes.zero_pad(2)}m{rest}s" } else { "{minutes}m{rest}s" }
}

pub fn signed_time(seconds: Int) -> Text {
  if seconds < 0 { "-{time(-seconds)}" } else { time(seconds) }
}

pub fn kwh(joules: Int) -> Text { (F64(joules) / 3_600_000.0).round_to(1).to_fixed(1) }
pub fn km(metres: Int) -> Text { (F64(metres) / 1000.0).to_fixed(3).without_trailing_zeros() }
pub fn kmh(speed: TenthsOfKmh) -> Text { "{speed / 10}.{speed % 10}" }

expect [0, 59, 2705, 3600, 90_061].map(time)
  == ["0m00s", "0m59s", "45m05s", "1h00m00s", "25h01m01s"]

expect signed_time(-61) == "-1m01s" and signed_time(61) == "1m01s"
expect kwh(9_000_000) == "2.5" and kwh(-9_000_000) == "-2.5"
expect [-1, -179_999, -180_000].map(kwh) == ["0.0", "0.0", "-0.1"]
expect km(180_000) == "180" and km(10_025) == "10.025" and km(0) == "0"
expect kmh(2805) == "280.5"
