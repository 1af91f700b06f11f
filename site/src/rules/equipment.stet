// The kinds of equipment that a store has, and their plugs and outlets.

pub type Id = Int

pub const max_outlets = 24
pub const max_watts = 20_000
pub const max_watt_hours = 50_000

// The most characters that a form takes for a name. Only a lane's is also held to this in a file.
pub const max_name_length = 60

pub type Name = Text where not it.is_blank(), "Give it a name."
pub type OutletCount = Int where 1 <= it <= max_outlets, "Enter a whole number from 1 to 24."
pub type SurgeCount = Int where 0 <= it <= max_outlets, "Enter a whole number from 0 to 24."
pub type Watts = Int where 1 <= it <= max_watts, "Enter a whole number from 1 to 20,000."
pub type WattHours = Int where 1 <= it <= max_watt_hours, "Enter a whole number from 1 to 50,000."
pub type Percent = Int where 0 <= it <= 100, "Enter a whole number from 0 to 100."

// What a device is for. This only chooses its icon.
pub type Role = server | network | till | terminal | printer | camera | other

pub data Device { watts: Watts, has_two_cords: Bool = false, role: Role = :other }

// `health` is the share of its capacity that the battery still holds. It shuts down if it's asked
// for more than `rated_watts`.
pub data Battery {
  watt_hours: WattHours,
  health: Percent,
  rated_watts: Watts,
  outlets: OutletCount,
  surge_outlets: SurgeCount,
}

pub type Kind =
  | wall(outlets: OutletCount)
  | strip(outlets: OutletCount)
  | battery(Battery)
  | device(Device)

pub data Item { name: Name, kind: Kind }

pub type Cord = a | b
pub data Plug { item: Id, cord: Cord = :a }

// A battery's surge-only outlets pass its input through, and get nothing from the battery itself.
pub type Bank = main | surge

// Outlets are numbered from 1 within their bank.
pub data Outlet { item: Id, number: Int, bank: Bank = :main }

// The energy that the battery holds when it's full, in joules, which are watt-seconds.
pub fn Battery.joules(self) -> Int {
  claim result * 100 == @watt_hours * 3600 * @health

  @watt_hours * 36 * @health
}

pub fn Kind.has_cord(self, cord: Cord) -> Bool {
  match self {
    :wall(_) => false
    :device(device) => cord == :a or device.has_two_cords
    :strip(_) | :battery(_) => cord == :a
  }
}

pub fn Kind.outlet_count(self, bank: Bank) -> Int {
  match self {
    :wall(outlets) | :strip(outlets) => if bank == :main { outlets } else { 0 }
    :battery(battery) => if bank == :main { battery.outlets } else { battery.surge_outlets }
    :device(_) => 0
  }
}

pub fn Kind.plugs(self, item: Id) -> List<Plug> {
  claim every plug: Plug {
    result.has(plug) == (plug.item == item and @has_cord(plug.cord))
  }

  Cord.all.filter(cord => @has_cord(cord)).map(cord => Plug { item, cord })
}

pub fn Kind.outlets(self, item: Id) -> List<Outlet> {
  claim every outlet: Outlet {
    result.has(outlet) == (outlet.item == item and 1 <= outlet.number <= @outlet_count(outlet.bank))
  }

  Bank.all.flat_map(bank => List.filled_by(@outlet_count(bank), index => Outlet {
    item,
    number: index + 1,
    bank,
  }))
}
