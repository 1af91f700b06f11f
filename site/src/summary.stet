// One line about each store, for the list of stores.
import fields
import ./rules/checkout { lanes_at_target }
import ./rules/forecast { Verdict, forecast, verdict }
import ./rules/moves { suggest }
import ./rules/outage { Seconds }
import ./rules/outlook { blamed_for, checkout_outlook }
import ./rules/register { Register, StoreId }
import ./rules/store { Store }
import ./words

// `after_move` is when checkout would stop after the best move, if that's any later than now. While
// `is_waiting`, that move has yet to be found.
pub data Summary {
  id: StoreId,
  name: Text,
  is_sample: Bool,
  verdict: Verdict,
  checkout: Seconds?,
  first_to_stop: Text,
  advice: Text,
  after_move: Seconds? = none,
  lanes_at_target: Text = "",
  is_waiting: Bool,
}

pub Summary is fields.Fields { writes_null = true }

// This has all but the best moves.
pub fn summarize(register: Register) -> List<Summary> {
  claim result.size == register.stores.size and every i, store in register.stores.values() {
    result[i].name == store.name and result[i].is_sample == store.is_sample
  }

  // A search can take seconds, and the whole list would wait for each.
  claim suggest never called

  register.stores.map((id, store) => summary_of(id, store, register.target()))
}

// The stores that the headline and the report are about. The samples only count while they're
// alone.
pub fn counted(summaries: [Summary]) -> List<Summary> {
  // A sample is never counted together with a real store, and no real store is left out.
  claim every one in result {
    every other in result { one.is_sample == other.is_sample }
  }

  claim result.filter(row => not row.is_sample) == summaries.filter(row => not row.is_sample)
  claim if every row in summaries { row.is_sample } { result == summaries }

  own = summaries.filter(summary => not summary.is_sample)
  if own.is_empty() { summaries.list() } else { own }
}

fn summary_of(id: StoreId, store: Store, target: Seconds) -> Summary {
  claim result.name == store.name and result.is_sample == store.is_sample

  outage = forecast(store.wiring)
  outlook = checkout_outlook(store, outage)
  standing = verdict(outlook.stop(), target)
  advice: Text = match outlook {
    :stops(_) if standing == :misses => "Working it out…"
    :stops(_) => "None needed"
    :no_devices => "List the devices that checkout needs"
    :too_few_lanes(needed, usable) => words.too_few_lanes(needed, usable)
  }

  Summary {
    id,
    name: store.name,
    is_sample: store.is_sample,
    verdict: standing,
    checkout: outlook.stop(),
    first_to_stop: words.names(store, blamed_for(store, outage, store.checkout())),
    advice,
    lanes_at_target: lanes_at_target(store, outage, target).map(((good, all)) => "{good} of {all}")
      else "",
    is_waiting: standing == :misses,
  }
}

pub data BestMove { advice: Text, after_move: Seconds? = none }

pub fn best_move(store: Store, target: Seconds) -> BestMove {
  moves = suggest(store, target)
  best = moves.first() else return BestMove { advice: "No single move helps" }
  var advice = words.move(store, best)
  if best.is_first_step() { advice.add(", as a first step") }
  sacrificed = best.cuts.filter(cut => cut.stop < target).map(cut => cut.name)
  if not sacrificed.is_empty() { advice.add(", at a cost to {words.list(sacrificed)}") }
  BestMove { advice, after_move: if best.is_first_step() { none } else { best.checkout } }
}

