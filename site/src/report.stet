// The CSV report, which waits until every store in it has its best move.
import browser
import csv
import widgets/toasts
import ./listing
import ./rules/outage { Seconds }
import ./saved
import ./summary { Summary, counted }
import ./words

live is_ready = not counted(listing.summaries).any(row => row.is_waiting())

pub action download() {
  restart if running

  if not @is_ready {
    announce()
    await until @is_ready
    announce.stop()
  }

  Files.download(File([csv_of(listing.summaries, saved.target)], "backup-power-report.csv"))
}

action announce() {
  restart if running

  notice = "The report is being prepared, and will download once it has every best move."
  if await toasts.show_with_button(notice, "Cancel", duration: 0s) { download.stop() }
}

// The list does this while it's open, but the report may be awaited on any screen.
task keep_up_for_the_report {
  run while download.running

  await listing.keep_up()
}

// A CSV file for a spreadsheet, with the worst store first.
fn csv_of(summaries: [Summary], target: Seconds) -> Text {
  var sheet = csv.Writer.for_people(',')
  sheet.write_row([
    "Store", "Status", "Target minutes", "Checkout minutes", "First to stop", "Best single move",
    "Minutes after it", "Lanes at target",
  ])
  for summary in counted(summaries).sorted_by(summary => summary.checkout else Int.max_value()) {
    advice = summary.advice else panic("the report waits for every best move")
    sheet.write_row([
      words.marked(summary.name, summary.is_sample),
      words.verdict(summary.verdict),
      minutes(target),
      minutes(summary.checkout),
      summary.first_to_stop,
      advice.text,
      minutes(advice.after_move),
      summary.lanes_at_target,
    ])
  }

  // Excel needs this mark to read the file as UTF-8.
  "\u{feff}{sheet.take_text()}"
}

fn minutes(time: Seconds?) -> Text { time.map(seconds => "{seconds / 60}") else "" }
