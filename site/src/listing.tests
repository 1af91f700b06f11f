// The list's best moves come after the rest of it, and have to keep up with the register.
import random
import test_tabs { css, open_tab, wait }
import ./browsing {
  advice_for, open_chain, open_register, open_store, register_of, save_register, wait_for_moves,
  waiting,
}
import ./rules/bench
import ./rules/checkout { checkout_stop }
import ./rules/forecast { forecast }
import ./rules/moves { suggest }
import ./rules/register { Register, StoreId }
import ./rules/shops
import ./rules/store { Store }
import ./rules/equipment { Name }
import ./words

with test_tabs

// How the row of a store that misses the target should begin. It's none for any other store.
fn first_move(store: Store, target: Int) -> Text? {
  if (try checkout_stop(store, forecast(store.wiring))) >= target { return none }
  suggest(store, target).first().map(move => words.move(store, move)) else "No single move helps"
}

fn shop(id: StoreId, seed: Int) -> Store {
  shops.random_shop(u32(seed)).copy_named(Name("Shop {id}"))
}

test "a row waits just when its store or the target is new, and never has another's move" {
  var rng = random.new(u32(each(0..20)))
  var register = Register { target_minutes: 5, stores: Map() }
  for id in 1..=4 { register.stores[id] = shop(id, rng.below(10_000)) }
  tab = open_register(register)

  // No time has passed since these stores changed, so none can have been searched.
  var fresh = register.stores.keys()
  for _ in 0..12 {
    for id, store in register.stores {
      shown = advice_for(tab, store.name)
      expected = first_move(store, register.target())
      expect (shown == waiting) == (expected is not none and fresh.has(id))
      expect shown == waiting or shown.starts_with(expected else "")
      expect expected is not none or not shown.contains("outlet")
    }

    match rng.below(4) {
      0 => {
        id = 1 + rng.below(4)
        register.stores[id] = shop(id, rng.below(10_000))
        fresh.push(id)
      }
      1 => {
        register.target_minutes += 1
        fresh = register.stores.keys()
      }
      else => {
        wait(1s)
        fresh.clear()
        tab.click("Shop {1 + rng.below(4)}")
        tab.click("All stores")
      }
    }

    save_register(tab, register)
  }
}

test "back from a store, just that one waits" {
  tab = open_tab("/")
  wait_for_moves(tab)
  tab.click("Harbour Road")
  tab.click("Record: Move Network switch to Rack UPS B outlet 3")
  tab.click("All stores")
  expect advice_for(tab, "Harbour Road") == "None needed" and not tab.is_visible(waiting)
  expect advice_for(tab, "Mill Lane") == "Move Label printer to Checkout wall outlet 2 → 48 min"

  tab.click("Northgate")
  tab.click("Record: Move Rack strip to Rack UPS B outlet 2")
  tab.click("All stores")
  expect advice_for(tab, "Northgate") == waiting and tab.count(css("td", text: waiting)) == 1
  wait_for_moves(tab)
  expect advice_for(tab, "Northgate") == "Move Receipt printer to Till UPS outlet 2 → 48 min"
}

test "the same equipment in another order is searched afresh, since that settles ties" {
  var wiring = bench.new()
  bench.battery(edit wiring, 100)
  needs = [40, 20].map(watts => bench.device(edit wiring, watts, bench.wall))
  store = bench.store_of(wiring, needs)
  tab = open_store(store, address: "/")
  wait_for_moves(tab)
  expect advice_for(tab, "Bench") == "Move Item 2 to Item 1 outlet 1, as a first step"

  var reordered = Store(store.name)
  for id in wiring.items.keys().reversed() { reordered.put_item(id, wiring.items[id]) }
  for plug, outlet in wiring.plugs { reordered.connect(plug, outlet) }
  reordered.set_needs("Checkout", needs)
  expect reordered == store
  save_register(tab, register_of(reordered))
  wait_for_moves(tab)
  expect advice_for(tab, "Bench") == "Move Item 3 to Item 1 outlet 1, as a first step"
  tab.click("Bench")
  expect tab.texts(css(".move h3"))[0] == "Move Item 3 to Item 1 outlet 1"
}

test "the list stays where it's put while the moves come" {
  tab = open_chain()
  tab.type(css("input[type=search]"), "Store")
  tab.click("Next page")
  shown = tab.texts(css("a.row-link"))
  expect shown[0] == "Store 26" and tab.count(css("td", text: waiting)) == 25
  wait_for_moves(tab)
  expect tab.texts(css("a.row-link")) == shown
}

test "the list's search finds a row by its best move, or by the words that stand in for one" {
  tab = open_chain()
  tab.type(css("input[type=search]"), "Working it out")
  expect tab.count(css("td", text: waiting)) == 25
  wait_for_moves(tab)
  expect tab.count(css("a.row-link")) == 0
  tab.type(css("input[type=search]"), "Rack UPS B outlet 3")
  expect tab.count(css("a.row-link")) == 25
}
