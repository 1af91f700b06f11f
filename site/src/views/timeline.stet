// A bar for how long each service and lane lasts, and a slope for each battery's charge.
import ../axis { Axis }
import ../rules/equipment { Id }
import ../rules/forecast { verdict }
import ../rules/outage { Outage, Seconds }
import ../rules/outlook { outlook_of }
import ../rules/snapshot { failures_in, percent_left }
import ../rules/store { Service, Store }
import ../saved
import ../words
import ./badges { hue_of }

pub view Timeline(store: Store, outage: Outage, axis: Axis, time: Seconds?) {
  <div class="timeline">
    <div class="marks" aria-hidden="true">
      for tick in axis.ticks() {
        <span class="tick" style.left="{axis.percent(tick)}%">{words.duration(tick)}</span>
      }
      <span class="target" style.left="{axis.percent(saved.target)}%"><b>"Target"</b></span>
      if time is some(now) {
        <span class="playhead" style.left="{axis.percent(now)}%"></span>
      }
    </div>
    for service in store.services key service.name {
      <ServiceRow store={store} service={service} outage={outage} axis={axis} time={time}/>
      if service.is_checkout() {
        for lane in store.lanes key lane.name {
          <ServiceRow
            class="lane"
            store={store}
            service={lane}
            outage={outage}
            axis={axis}
            time={time}
          />
        }
      }
    }
    for battery in outage.circuit.batteries.keys() {
      <BatteryRow name={store.name_of(battery)} id={battery} outage={outage} axis={axis}/>
    }
  </div>
}

view ServiceRow(
  store: Store,
  service: Service,
  outage: Outage,
  axis: Axis,
  time: Seconds?,
  ...div,
) {
  live outlook = outlook_of(store, outage, service)
  live stop = @outlook.stop()
  live is_down = @stop is some(seconds) and time is some(now) and now >= seconds

  <div
    class="line service"
    class.down={@is_down}
    data-verdict={verdict(@stop, saved.target).name}
    ...
  >
    <span class="name">{service.name}</span>
    <div class="track">
      if @stop is some(seconds) { <i style.width="{axis.percent(seconds).round_to(2)}%"></i> }
    </div>
    <span class="figure">
      if @is_down { "Down at " }
      match @outlook {
        :stops(seconds) => "{words.duration(seconds)}"
        :no_devices => "No devices"
        :too_few_lanes(_, _) => "{words.verdict(:unknown)}"
      }
    </span>
  </div>
}

view BatteryRow(name: Str, id: Id, outage: Outage, axis: Axis) {
  live failure = failures_in(outage).first_where(failure => failure.battery == id)

  <div class="line battery" data-hue={hue_of(outage, id)}>
    <span class="name">{name}</span>
    <svg class="track" viewBox="0 0 100 100" preserveAspectRatio="none" aria-hidden="true">
      <polygon points={charge_outline(outage, id, axis, @failure?.at else axis.span)}/>
    </svg>
    <span class="figure">
      if @failure is some(failure) {
        if failure.overload is none { "Empty at " } else { "Trips at " } {
          words.duration(failure.at)
        }
      } else {
        "No load"
      }
    </span>
  </div>
}

// The charge falls in a straight line through each phase, so the phases' ends are the corners.
fn charge_outline(outage: Outage, id: Id, axis: Axis, until: Seconds) -> Text {
  if not outage.circuit.batteries.has(id) { return "" }
  last = min(until, axis.span)
  times = [0] + outage.phases.map(phase => phase.end).filter(end => 0 < end < last) + [last]
  corners =
    times.map(time => "{axis.percent(time).to_fixed(1)},{100 - percent_left(outage, id, time)}")
  "0,100 {corners.join(" ")} {axis.percent(last).to_fixed(1)},100"
}
