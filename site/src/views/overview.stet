// The first screen: every store against the target, with the worst first.
import fields
import extra/data_table { DataTable, FilterOption, column }
import ../app { Frame }
import ../listing
import ../rules/forecast { Verdict }
import ../rules/outage { Seconds }
import ../rules/register { TargetMinutes }
import ../saved
import ../summary { Summary, counted }
import ../words
import ./badges { SampleMark, VerdictBadge }
import ./register_menu { RegisterMenu, SampleNotice }
import ./store_forms { AddStore }

view Overview() at "/" in Frame {
  task find_best_moves { await listing.keep_up() }

  <title>"Store Backup Power Register"</title>
  <header class="lead">
    <hgroup>
      <h1>{headline(counted(listing.summaries), saved.target)}</h1>
      <p>"How long each checkout keeps going once the power fails, and the plug to move first."</p>
    </hgroup>
    <div class="controls"><TargetField/><AddStore/></div>
  </header>
  <SampleNotice/>
  <section class="panel" class.mixed={saved.register.is_mixed()}>
    <StoreTable summaries={listing.summaries}/>
  </section>
  if not listing.summaries.is_empty() {
    <p class="muted">
      "The line across each bar is the target, and the stripes are what the best move would add."
    </p>
  }
}

fn headline(summaries: [Summary], target: Seconds) -> Text {
  missing = summaries.count(summary => summary.verdict == :misses)
  unknown = summaries.count(summary => summary.verdict == :unknown)
  if summaries.is_empty() { return "No stores yet" }
  if missing > 0 {
    "{missing} of {summaries.size.with_noun("store", "stores")} would stop selling in under {words.duration(target)}"
  } else if unknown > 0 {
    "{unknown.with_noun("store is", "stores are")} still to be assessed"
  } else {
    "Every store can keep selling for {words.duration(target)}"
  }
}

view TargetField() {
  live minutes: TargetMinutes = saved.register.target_minutes

  <label class="target">
    "Target in minutes"
    <input inputmode="numeric" value={@minutes} on.change={saved.set_target(value)}/>
  </label>
}

// The table searches a row's fields, so `advice` has its cell's words even while it's waiting.
data Row { summary: Summary, advice: Text }

Row is fields.Fields { writes_null = true }

view StoreTable(summaries: List<Summary>) {
  live rows =
    summaries.map(summary => Row { summary, advice: summary.advice?.text else "Working it out…" })
  live verdicts =
    Verdict.all.map(verdict => FilterOption { value: verdict.name, label: words.verdict(verdict) })
  live columns = [
    column("summary.name", "Store"),
    column("summary.verdict", "Status", filter: true, options: @verdicts),
    column("summary.checkout", "Checkout lasts", searchable: false),
    column("summary.lanes_at_target", "Lanes at target", sortable: false, searchable: false),
    column("summary.first_to_stop", "First to stop"),
    column("advice", "Best single move", sortable: false),
  ]
  live table =
    data_table.table(@rows, row => "{row.summary.id}", @columns, default_sort: "summary.checkout")

  <DataTable table={@table} label="Stores" empty="Add a store to begin.">
    view buttons() { <RegisterMenu/> }
    view cell(row, field) {
      summary = row.summary
      match field {
        "summary.name" => <StoreLink summary={summary}/>
        "summary.verdict" => <VerdictBadge verdict={summary.verdict}/>
        "summary.checkout" => <Runtime summary={summary}/>
        "summary.lanes_at_target" => <span class="lanes">{summary.lanes_at_target}</span>
        "advice" => <BestMove row={row}/>
        else => <span class="wraps">{summary.first_to_stop}</span>
      }
    }
  </DataTable>
}

view StoreLink(summary: Summary) {
  <span>
    <a class="row-link" href="/stores/{summary.id}">{summary.name}</a>
    if summary.is_sample { " " <SampleMark/> }
  </span>
}

// A bar whose middle is the target. Its striped part is what the best move would add.
view Runtime(summary: Summary) {
  <div class="runtime" data-verdict={summary.verdict.name}>
    if summary.checkout is some(seconds) {
      <b>{words.duration(seconds)}</b>
      <div class="track" aria-hidden="true">
        if summary.advice?.after_move is some(later) {
          <i class="gain" style.width="{percent(later, saved.target)}%"></i>
        }
        <i class="now" style.width="{percent(seconds, saved.target)}%"></i>
      </div>
    }
  </div>
}

fn percent(seconds: Seconds, target: Seconds) -> Int { min(seconds * 50 / target, 100) }

view BestMove(row: Row) {
  <span class="wraps" class.muted={row.summary.is_waiting()}>
    {row.advice}
    if row.summary.advice?.after_move is some(seconds) {
      " " <b class="after" class.success={seconds >= saved.target}>"→ {words.duration(seconds)}"</b>
    }
  </span>
}
