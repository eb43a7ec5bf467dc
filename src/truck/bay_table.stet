// Shows the depot's bays, with the most troublesome first.
import error
import unicode
import /share/terms { Bay, Loss, is_weak, percent_lost }
import /share/wire { BayReport }
import ./connection { Connection }

// A truck that drives off misses eight, which isn't its bay's fault.
const too_many_missed_turns = 12

pub fn fetch(take connection: Connection) -> List<BayReport> {
  var reports = List<BayReport>(), after = u8(0)
  while ask(edit connection, after) is some(report) {
    if report.bay <= after { fail error.other("the depot's bays are out of order") }
    after = u8(report.bay)
    reports.push(report)
  }

  reports
}

fn ask(edit connection: Connection, after: u8) -> BayReport? {
  connection.ask(:ask_bay(after), reply => match reply {
    :next_bay(asked, report) if asked == after => some(report)
    else => none
  })
}

pub fn format(reports: [BayReport]) -> Text {
  if reports.is_empty() { return "No bay has had a turn yet.\n" }

  var rows: List<List<Text>> = [["Bay", "Lost alone", "In company", "Missed", "Trouble"]]
  for report in reports.sorted_by(it => (-trouble_count(it), -it.suspects.size, it.bay)) {
    rows.push([
      "{report.bay}",
      percent_text(report.alone),
      percent_text(report.in_company),
      "{report.missed_turns}",
      troubles(report).join("; "),
    ])
  }

  unicode.format_table(rows, [:right, :right, :right, :right, :left])
}

fn percent_text(losses: [Loss]) -> Text {
  if percent_lost(losses) is some(percent) { "{percent}%" } else { "-" }
}

fn misses_turns(report: BayReport) -> Bool { report.missed_turns >= too_many_missed_turns }

fn trouble_count(report: BayReport) -> Int {
  report.conflicts.size + Int(is_weak(report.alone)) + Int(misses_turns(report))
}

fn troubles(report: BayReport) -> List<Text> {
  var found = List<Text>()
  if is_weak(report.alone) { found.push("weak by itself") }
  if misses_turns(report) { found.push("misses its turns") }
  if not report.conflicts.is_empty() { found.push("conflicts with {listed(report.conflicts)}") }
  if not report.suspects.is_empty() { found.push("being tested with {listed(report.suspects)}") }
  found
}

fn listed(bays: [Bay]) -> Text { bays.map(bay => "{bay}").join(", ") }
