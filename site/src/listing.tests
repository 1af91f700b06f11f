// The list's best moves come after the rest of it, and have to keep up with the register.
import json
import random
import test_tabs { BrowserTab, css, open_blank_tab, wait }
import ./rules/checkout { checkout_stop }
import ./rules/forecast { forecast }
import ./rules/moves { suggest }
import ./rules/register { Register, StoreId }
import ./rules/shops
import ./rules/store { Store }
import ./rules/equipment { Name }
import ./words

with test_tabs

const waiting = "Working it out…"

fn advice_for(tab: BrowserTab, name: Str) -> Text {
  row = tab.texts(css("a.row-link")).find(name) else panic("that store isn't listed")
  tab.texts(css("tbody td:last-child .wraps"))[row]
}

// How the row of a store that misses the target should begin. It's none for any other store.
fn first_move(store: Store, target: Int) -> Text? {
  if (try checkout_stop(store, forecast(store.wiring))) >= target { return none }
  suggest(store, target).first().map(move => words.move(store, move)) else "No single move helps"
}

fn shop(id: StoreId, seed: Int) -> Store {
  shops.random_shop(u32(seed)).copy_named(Name("Shop {id}"))
}

test "a row waits just when its store or the target is new, and never has another's move" {
  var rng = random.new(u32(each(0..20)))
  var register = Register { target_minutes: 5, stores: Map() }
  for id in 1..=4 { register.stores[id] = shop(id, rng.below(10_000)) }
  tab = open_blank_tab()
  tab.store(:local, "register", json.encode(register))
  tab.visit("/")

  // No time has passed since these stores changed, so none can have been searched.
  var fresh = register.stores.keys()
  for _ in 0..12 {
    for id, store in register.stores {
      shown = advice_for(tab, store.name)
      expected = first_move(store, register.target())
      expect (shown == waiting) == (expected is not none and fresh.has(id))
      expect shown == waiting or shown.starts_with(expected else "")
      expect expected is not none or not shown.contains("outlet")
    }

    match rng.below(4) {
      0 => {
        id = 1 + rng.below(4)
        register.stores[id] = shop(id, rng.below(10_000))
        fresh.push(id)
      }
      1 => {
        register.target_minutes += 1
        fresh = register.stores.keys()
      }
      else => {
        wait(1s)
        fresh.clear()
        tab.click("Shop {1 + rng.below(4)}")
        tab.click("All stores")
      }
    }

    tab.store(:local, "register", json.encode(register))
  }
}
