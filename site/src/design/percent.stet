// A design is made of whole percentages, so it's saved exactly and has no value out of range.
import ../geometry { mix, ratio }

pub type Percent = Int where 0 <= it <= 100

pub fn between(low: F64, high: F64, percent: Percent) -> F64 { mix(low, high, ratio(percent, 100)) }

// The setting that comes closest to `value`.
pub fn percent_of(low: F64, high: F64, value: F64) -> Percent {
  if low == high { return 50 }
  ((value - low) / (high - low) * 100).round().to_int_clamped(0, 100)
}
