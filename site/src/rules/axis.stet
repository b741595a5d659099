// A chart's axis, which runs between round numbers.

pub data Axis { low: F64, step: F64, steps: Int, places: Int }

const finest_span = 0.000001

pub fn axis_for(values: [F64]) -> Axis {
  require not values.is_empty()

  var least = values[0], most = values[0]
  for value in values { (least, most) = (min(least, value), max(most, value)) }
  if most - least < finest_span { (least, most) = (least - 1.0, most + 1.0) }
  step = round_step((most - least) / 5.0)
  first = (least / step).floor()
  Axis {
    low: first * step,
    step,
    steps: ((most / step).ceil() - first).to_int_clamped(1, 7),
    places: (-step.log10().floor()).to_int_clamped(0, 7),
  }
}

// The first of 1, 2, 5, 10, 20 and so on that's at least this large.
fn round_step(rough: F64) -> F64 {
  power = 10.0.pow(rough.log10().floor())
  power * ([1.0, 2.0, 5.0].first_where(factor => factor * power >= rough) else 10.0)
}

pub fn Axis.tick(self, at: Int) -> F64 { @low + @step * F64(at) }

// How far along the axis a value is.
pub fn Axis.percent(self, value: F64) -> F64 { (value - @low) * 100.0 / (@step * F64(@steps)) }
