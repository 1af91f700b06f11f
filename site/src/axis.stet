// The stretch of time that the timeline shows.
import ./rules/outage { Seconds }

const most_ticks = 7
const round_minutes = [1, 2, 5, 10, 15, 30, 60, 120, 180, 360, 720]
const day = 24 * 3600

pub data Axis { step: Seconds, span: Seconds }

// It runs a little past the last device, unless that would squeeze checkout and the target into a
// corner, as a sensor that lasts for days would.
pub fn Axis.covering(target: Seconds, checkout: Seconds, last_stop: Seconds) -> Axis {
  must_show = max(target, checkout)
  length = last_stop.clamp(must_show, must_show * 4) + 1
  step = round_minutes
      .map(minutes => minutes * 60)
      .first_where(seconds => seconds * most_ticks >= length)
    else length.ceil_div(day * most_ticks) * day
  Axis { step, span: length.ceil_div(step) * step }
}

pub fn Axis.ticks(self) -> List<Seconds> { List.filled_by(@span / @step, index => index * @step) }

pub fn Axis.percent(self, time: Seconds) -> F64 { F64(min(time, @span)) * 100.0 / F64(@span) }

expect Axis.covering(1800, 0, 3789) == Axis { step: 600, span: 4200 }
expect Axis.covering(1800, 0, 0) == Axis { step: 300, span: 2100 }
expect Axis.covering(1800, 600, 180_000_000) == Axis { step: 1800, span: 9000 }
expect Axis.covering(60, 180_000_000, 180_000_000).ticks().size == 7
