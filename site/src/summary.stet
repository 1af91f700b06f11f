// One line about each store, for the list of stores.
import fields
import ./rules/checkout { lanes_at_target }
import ./rules/forecast { Verdict, forecast, verdict }
import ./rules/moves { suggest }
import ./rules/outage { Seconds }
import ./rules/outlook { blamed_for, checkout_outlook }
import ./rules/register { Register, StoreId }
import ./rules/store { Store }
import ./words

// What a row says under "Best single move". `after_move` is when checkout would stop after that
// move, unless it's only a first step.
pub data Advice { text: Text, after_move: Seconds? = none }

// `advice` is none while the store's best move has yet to be found.
pub data Summary {
  id: StoreId,
  name: Text,
  is_sample: Bool,
  verdict: Verdict,
  checkout: Seconds?,
  first_to_stop: Text,
  lanes_at_target: Text,
  advice: Advice?,
}

pub Summary is fields.Fields { writes_null = true }
pub Advice is fields.Fields { writes_null = true }

pub fn Summary.is_waiting(self) -> Bool { @advice is none }

// This has all but the best moves.
pub fn summarize(register: Register) -> List<Summary> {
  claim result.size == register.stores.size and every i, store in register.stores.values() {
    result[i].name == store.name and result[i].is_sample == store.is_sample
  }

  // A search can take seconds, and the whole list would wait for each.
  claim suggest never called

  register.stores.map((id, store) => summary_of(id, store, register.target()))
}

// The stores that the headline and the report are about. The samples only count while they're
// alone.
pub fn counted(summaries: [Summary]) -> List<Summary> {
  // A sample is never counted together with a real store, and no real store is left out.
  claim every one in result {
    every other in result { one.is_sample == other.is_sample }
  }

  claim result.filter(row => not row.is_sample) == summaries.filter(row => not row.is_sample)
  claim if every row in summaries { row.is_sample } { result == summaries }

  own = summaries.filter(summary => not summary.is_sample)
  if own.is_empty() { summaries.list() } else { own }
}

fn summary_of(id: StoreId, store: Store, target: Seconds) -> Summary {
  claim result.name == store.name and result.is_sample == store.is_sample

  outage = forecast(store.wiring)
  outlook = checkout_outlook(store, outage)
  standing = verdict(outlook.stop(), target)
  advice: Advice? = match outlook {
    :stops(_) if standing == :misses => none
    :stops(_) => Advice { text: "None needed" }
    :no_devices => Advice { text: "List the devices that checkout needs" }
    :too_few_lanes(needed, usable) => Advice { text: words.too_few_lanes(needed, usable) }
  }

  Summary {
    id,
    name: store.name,
    is_sample: store.is_sample,
    verdict: standing,
    checkout: outlook.stop(),
    first_to_stop: words.names(store, blamed_for(store, outage, store.checkout())),
    lanes_at_target: lanes_at_target(store, outage, target).map(((good, all)) => "{good} of {all}")
      else "",
    advice,
  }
}

// Searches a store that misses the target for its best move, which can take seconds.
pub fn search_for_advice(store: Store, target: Seconds) -> Advice {
  moves = suggest(store, target)
  best = moves.first() else return Advice { text: "No single move helps" }
  var text = words.move(store, best)
  if best.is_first_step() { text.add(", as a first step") }
  sacrificed = best.cuts.filter(cut => cut.stop < target).map(cut => cut.name)
  if not sacrificed.is_empty() { text.add(", at a cost to {words.list(sacrificed)}") }
  Advice { text, after_move: if best.is_first_step() { none } else { best.checkout } }
}
