// Small marks that several screens share.
import icons { Icon }
import ../rules/equipment { Id, Kind, Role }
import ../rules/outage { Outage }
import ../rules/forecast { Verdict }
import ../words

pub view VerdictBadge(verdict: Verdict) {
  <span class="badge" class.danger={verdict == :misses} class.success={verdict == :meets}>
    {words.verdict(verdict)}
  </span>
}

pub view SampleMark() { <span class="sample-mark">"Sample"</span> }

pub view KindIcon(kind: Kind) { <Icon name={icon_of(kind)}/> }

fn icon_of(kind: Kind) -> icons.Drawing {
  match kind {
    :wall(_) => icons.zap
    :strip(_) => icons.cable
    :battery(_) => icons.battery_charging
    :device(device) => role_icon(device.role)
  }
}

table role_icon(role: Role) -> icons.Drawing {
  :server   => icons.server
  :network  => icons.network
  :till     => icons.scan_barcode
  :terminal => icons.credit_card
  :printer  => icons.printer
  :camera   => icons.cctv
  :other    => icons.cpu
}

// Each battery has one of the style sheet's six colors, wherever it's drawn.
pub fn hue_of(outage: Outage, battery: Id) -> Int? {
  (try outage.circuit.batteries.position(battery)) % 6
}
