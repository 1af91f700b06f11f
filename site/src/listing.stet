// The rows of the list and the report. A large store's best move takes seconds to find, so each is
// found in a worker, and kept until the store or the target changes.
import browser
import worker
import widgets/toasts
import ./rules/outage { Seconds }
import ./rules/register { StoreId }
import ./rules/store { Store }
import ./saved
import ./summary { Search, best_move, counted, report, summarize, with_best_moves }

// On four cores this leaves one for the page, which would otherwise be slower to open a store.
const searches_at_once = 3

var searches = Map<StoreId, Search>()
var under_way = 0

live without_moves = summarize(saved.register)
pub live summaries = with_best_moves(@without_moves, saved.register, @searches)
live is_report_ready = not counted(@summaries).any(row => row.is_waiting)
live outdated = @searches.filter((id, search) => not search.is_for(saved.register, id)).keys()
live unsearched = @without_moves.filter(row => row.is_waiting and not @searches.has(row.id))

// Stops each search that's out of date, and starts each that's missing, with the worst store first.
// This never returns, and the searches go on after its caller has been stopped.
pub fn keep_up() {
  loop {
    for id in copy @outdated {
      search.stop_for(id)
      @searches.swap_remove(id)
    }

    for row in @unsearched.sorted_by(row => row.checkout else 0) {
      search(row.id, saved.register.stores[row.id], saved.target)
    }

    await until not @outdated.is_empty() or not @unsearched.is_empty()
  }
}

action search(id: StoreId, store: Store, target: Seconds) {
  restart if running for id

  @searches[id] = Search { store, target }
  await until @under_way < searches_at_once
  @under_way += 1
  on_exit(() => @under_way -= 1)

  // If the worker's script can't be loaded, the page has to do the work itself.
  best = await worker.run(() => best_move(store, target)) else best_move(store, target)
  @searches[id].best = best
}

pub action download_report() {
  restart if running

  if not @is_report_ready {
    announce_report()
    await until @is_report_ready
    announce_report.stop()
  }

  Files.download(File([report(@summaries, saved.target)], "backup-power-report.csv"))
}

action announce_report() {
  restart if running

  notice = "The report is being prepared, and will download once it has every best move."
  if await toasts.show_with_button(notice, "Cancel", duration: 0s) { download_report.stop() }
}

// The list does this while it's open, but the report may be awaited on any screen.
task keep_up_for_the_report {
  run while download_report.running

  await keep_up()
}
