// What the depot tells a caller about its bays, and the files that are owed.
import /share/terms { Bay, Offer, OwedRow, max_bays }
import /share/wire { BayReport, Page, rows_per_page }
import ./depot { Depot }
import ./ledger { Ledger, is_past }
import ./radio_map { RadioMap }

// Reports on the lowest bay above `after` that has ever had a turn.
pub fn next_bay(map: RadioMap, after: u8) -> BayReport? {
  bay = try map.histories.keys().filter(it => it > after).min()
  history = map.history(bay)
  everyone = List.filled_by(max_bays, i => Bay(i + 1))
  BayReport {
    bay,
    missed_turns: u8(history.missed.count_ones()),
    alone: history.alone,
    in_company: history.in_company,
    conflicts: everyone.filter(other => map.link(bay, other) is :conflict(_)),
    suspects: everyone.filter(other => map.link(bay, other) is :suspect(_) | :apart(_)),
  }
}

pub fn owed_page(ledger: Ledger, depot: Depot, after: Offer?, now: Moment) -> Page {
  claim result.after == after
  claim every i, row in result.rows {
    ledger.debts.has(row.offer)
      and is_past(row.offer, if i == 0 { after } else { result.rows[i - 1].offer })
  }

  // An owed file is on this page, unless it comes before it or there's another page to have it.
  claim every offer: Offer {
    if ledger.debts.has(offer) and is_past(offer, after) {
      result.rows.any(row => row.offer == offer)
        or (result.continues_after() is some(end) and end < offer)
    }
  }

  var rows = List<OwedRow>()
  while rows.size < rows_per_page {
    row = ledger.next_row(rows.last()?.offer else after, depot, now) else break
    rows.push(row)
  }

  Page { after, now, rows }
}
