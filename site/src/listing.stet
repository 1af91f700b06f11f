// Gives the rows of the list their best moves. A large store's takes seconds to find, so each is
// found in a worker, and kept until the store or the target changes.
import worker
import ./rules/outage { Seconds }
import ./rules/register { Register, StoreId }
import ./rules/store { Store }
import ./saved
import ./summary { Advice, Summary, search_for_advice, summarize }

// On four cores this leaves one for the page, which would otherwise be slower to open a store.
const searches_at_once = 3

// The search for one store's best move at one target. `advice` is none until it's over.
data Search { store: Store, target: Seconds, advice: Advice? = none }

// `==` ignores the order of the equipment, which settles ties between moves.
fn Search.is_for(self, register: Register, id: StoreId) -> Bool {
  store = register.stores.get(id) else return false
  @target == register.target()
    and @store == store
    and @store.wiring.items.keys() == store.wiring.items.keys()
}

var searches = Map<StoreId, Search>()
var under_way = 0

live without_moves = summarize(saved.register)
pub live summaries = with_best_moves(@without_moves, saved.register, @searches)
live outdated = @searches.filter((id, search) => not search.is_for(saved.register, id)).keys()
live unsearched = @without_moves.filter(row => row.is_waiting() and not @searches.has(row.id))

fn with_best_moves(
  summaries: [Summary],
  register: Register,
  searches: Map<StoreId, Search>,
) -> List<Summary> {
  // A row is only ever given a move that was found for its store as it is now, at today's target.
  claim result.size == summaries.size and every at, row in result {
    row == summaries[at] or is_answered(summaries[at], register, searches, row)
  }

  summaries.map(row => {
    search = searches.get(row.id) else return row
    advice = search.advice else return row
    if not search.is_for(register, row.id) { return row }
    Summary { ..row, advice }
  })
}

spec fn is_answered(
  was: Summary,
  register: Register,
  searches: Map<StoreId, Search>,
  row: Summary,
) -> Bool {
  searches.get(was.id) is some(search)
    and register.stores.get(was.id) == search.store
    and search.target == register.target_minutes * 60
    and search.advice is some(advice)
    and row == Summary { ..was, advice }
}

// Stops each search that's out of date, and starts each that's missing, with the worst store first.
// This never returns, and the searches go on after its caller has been stopped.
pub fn keep_up() {
  loop {
    for id in copy @outdated {
      search.stop_for(id)
      @searches.swap_remove(id)
    }

    for row in @unsearched.sorted_by(row => row.checkout else 0) {
      search(row.id, saved.register.stores[row.id], saved.target)
    }

    await until not @outdated.is_empty() or not @unsearched.is_empty()
  }
}

action search(id: StoreId, store: Store, target: Seconds) {
  restart if running for id

  @searches[id] = Search { store, target }
  await until @under_way < searches_at_once
  @under_way += 1
  on_exit(() => @under_way -= 1)

  // If the worker's script can't be loaded, the page has to do the work itself.
  advice =
    await worker.run(() => search_for_advice(store, target)) else search_for_advice(store, target)
  @searches[id].advice = advice
}
