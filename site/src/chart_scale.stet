// Where times and prices go on a chart, as percentages of its width and height.
import ../../share/history { Entry, Sale }
import ../../share/wib

// The prices start from zero, so that a small reduction never looks like a large one.
pub data Scale { start: Moment, end: Moment, step: Int, step_count: Int }

pub fn Scale.new(start: Moment, end: Moment, highest: Int) -> Scale {
  top = highest + highest / 10  // This leaves room for the highest price's label.
  step = round_step(top.ceil_div(5))
  Scale { start, end, step, step_count: top / step + 1 }
}

// The first of 1, 2, 5, 10, 20, 50 and so on that's at least `least`.
fn round_step(least: Int) -> Int {
  var power = 1
  loop {
    for factor in [1, 2, 5] {
      if factor * power >= least { return factor * power }
    }

    power *= 10
  }
}

pub fn Scale.x(self, at: Moment) -> F64 {
  (100.0 * (at - @start).float_seconds() / (@end - @start).float_seconds()).clamp(0.0, 100.0)
}

pub fn Scale.y(self, price: Int) -> F64 { 100.0 * F64(price) / F64(@step * @step_count) }

pub fn Scale.price_marks(self) -> List<Int> { List.filled_by(@step_count + 1, i => i * @step) }

// At most five midnights, evenly spaced.
pub fn Scale.day_marks(self) -> List<Moment> {
  gap = ((@end - @start) / 5).round_up(24h)
  List.filled_by(5, i => wib.next_midnight(@start) + gap * i).filter(at => at < @end)
}

// The times to chart: those around a sale if there is one, and otherwise up to the last 90 days.
pub fn time_range(entries: [Entry], sale: Sale?, as_of: Moment) -> (Moment, Moment) {
  if sale is some(shown) {
    return (shown.opened - 24h * 40, max(shown.opened, shown.closes) + 72h)
  }

  start = max(as_of - 24h * 90, min(entries.first()?.at else as_of, as_of - 24h * 7))
  (start, as_of + 72h)
}
