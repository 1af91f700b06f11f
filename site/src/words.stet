// How times, plugs and moves are put into words.
import ./rules/equipment { Id, Outlet, Plug, Role }
import ./rules/forecast { Verdict }
import ./rules/moves { Move }
import ./rules/outage { Seconds }
import ./rules/register { Clash }
import ./rules/store { Store }
import ./rules/wiring { Refusal }

// This rounds down, so a store that's a second short of 30 minutes isn't shown as reaching them.
pub fn duration(seconds: Seconds) -> Text {
  (hours, minutes) = (seconds / 3600, seconds / 60 % 60)
  if 0 < seconds < 60 { return "{seconds} s" }
  if hours == 0 { return "{minutes} min" }
  if minutes == 0 { "{hours.with_commas()} h" } else { "{hours.with_commas()} h {minutes} min" }
}

expect [0, 59, 1799, 3600, 4500].map(duration) == ["0 min", "59 s", "29 min", "1 h", "1 h 15 min"]

pub fn clock(seconds: Seconds) -> Text {
  "{seconds / 3600}:{(seconds / 60 % 60).zero_pad(2)}:{(seconds % 60).zero_pad(2)}"
}

pub table verdict(verdict: Verdict) -> Str {
  :misses  => "Misses target"
  :unknown => "Not assessed"
  :meets   => "Meets target"
}

pub table role(role: Role) -> Str {
  :server   => "Server"
  :network  => "Network"
  :till     => "Till"
  :terminal => "Card terminal"
  :printer  => "Printer"
  :camera   => "Camera"
  :other    => "Other device"
}

pub fn list(names: [Text]) -> Text {
  last = names.last() else return ""
  if names.size == 1 { last } else { "{names[..names.size - 1].join(", ")} and {last}" }
}

expect list(["A", "B", "C"]) == "A, B and C"

// A store's name, for where there's only plain text to carry a sample's mark.
pub fn marked(name: Str, is_sample: Bool) -> Text {
  if is_sample { "{name} (sample)" } else { name }
}

pub fn names(store: Store, ids: [Id]) -> Text { list(ids.map(id => "{store.name_of(id)}")) }

pub fn plug(store: Store, plug: Plug) -> Text {
  item = store.wiring.items[plug.item]
  if item.kind.has_cord(:b) { "{item.name} cord {plug.cord.name.upper_ascii()}" } else { item.name }
}

pub fn outlet(store: Store, outlet: Outlet) -> Text {
  bank = if outlet.bank == :surge { "surge-only outlet" } else { "outlet" }
  "{store.name_of(outlet.item)} {bank} {outlet.number}"
}

pub fn place_of(store: Store, plug: Plug) -> Text {
  outlet(store, store.wiring.plugs.get(plug) else return "Not plugged in")
}

pub fn move(store: Store, move: Move) -> Text {
  if store.wiring.plugs.has(move.plug) {
    "Move {plug(store, move.plug)} to {outlet(store, move.to)}"
  } else {
    "Plug {plug(store, move.plug)} into {outlet(store, move.to)}"
  }
}

pub fn too_few_lanes(needed: Int, counted: Int) -> Text {
  have = if counted == 0 { "none has" } else { counted.with_noun("has", "have") }
  "{needed.with_noun("lane is", "lanes are")} needed, and {have} devices"
}

pub table refusal(refusal: Refusal) -> Str {
  :outlet_taken => "That outlet already holds a plug."
  :would_loop   => "That would loop the power back to where it comes from."
  :in_use       => "That's still in use."
  :missing      => "That's no longer in the register."
}

pub fn clash(clash: Clash) -> Text {
  match clash {
    :stores(name) => "It has two stores called {name}."
    :items(store, name) => "{store} has two items called {name}."
    :services(store, name) => "{store} has two services called {name}."
  }
}
