// Shows the files that are owed, with the earliest departure first.
import unicode
import /share/terms { Name, Offer, OwedRow, Status }
import /share/wire { Page, ReplyBody, pages_per_ask }
import ./connection { Connection }

// The pages of one answer are sent together, so one that's this far behind has been lost.
const page_wait = 100ms

// `at` is when the depot wrote the row, by its own clock, which the office's may not agree with.
pub data Listed { row: OwedRow, at: Moment }

pub fn fetch(edit connection: Connection) -> List<Listed> {
  var listed = List<Listed>(), after: Offer? = none
  loop {
    var page = connection.ask(:ask_owed(after), reply => page_after(after, reply))
    for taken in 1..=pages_per_ask {
      listed.extend(page.rows.map(row => Listed { row, at: page.now }))
      after = page.continues_after() else return listed
      if taken == pages_per_ask { break }
      page = connection.wait_for(page_wait, reply => page_after(after, reply)) else break
    }
  }
}

fn page_after(after: Offer?, reply: ReplyBody) -> Page? {
  if reply is :owed(page) and page.after == after { page } else { none }
}

// `unheard` has the trucks that nothing was received from.
pub fn format(listed: [Listed], unheard: [Name] = []) -> Text {
  if listed.is_empty() and unheard.is_empty() { return "nothing is owed\n" }

  var rows: List<List<Text>> = [["Truck", "File", "Bay", "Received", "Leaves", "State"]]
  for Listed { row, at } in listed.sorted_by(it => rank(it.row)) {
    rows.push([
      row.offer.truck,
      row.offer.name,
      "{row.bay}",
      "{row.received}%",
      leaves_text(row.leaves - at),
      state_text(row.status),
    ])
  }

  for truck in unheard.sorted() { rows.push([truck, "-", "-", "-", "-", "nothing received"]) }

  unicode.format_table(rows, [:left, :left, :right, :right, :right, :left])
}

fn rank(row: OwedRow) -> (Moment, Str, Str, [u8; 32]) {
  (row.leaves, row.offer.truck, row.offer.name, row.offer.sha256)
}

fn leaves_text(left: Duration) -> Text {
  if left > 0s { "in {rounded_down(left)}" } else { "{rounded_down(-left)} ago" }
}

fn rounded_down(time: Duration) -> Text {
  if time >= 24h { return "{time / 24h}d" }
  if time >= 1h { return "{time / 1h}h" }
  if time >= 1m { "{time / 1m}m" } else { "{time / 1s}s" }
}

table state_text(status: Status) -> Str {
  :in_line             => "in line"
  :left_unfinished     => "left unfinished"
  :refused(:bay_taken) => "bay taken"
  :refused(:busy)      => "no room"
  :refused(:damaged)   => "damaged"
  :refused(:not_saved) => "couldn't save"
  :out_of_touch        => "out of touch"
}
