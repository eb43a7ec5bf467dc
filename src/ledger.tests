import ./harness/depots { empty_depot }
import ./harness/files { file_of }

const noon = Moment.from_seconds(1_800_000_000)

test "a file's state is the first that applies" {
  offer = file_of("t1", 10).offer
  var ledger = Ledger(), depot = empty_depot()
  ledger.owe(offer, 3, noon, :refused(:busy))
  expect ledger.next_row(none, depot, noon - 1us)?.status == :refused(:busy)
  expect ledger.next_row(none, depot, noon)?.status == :left_unfinished

  ledger.owe(offer, 3, noon, :waiting)
  expect ledger.next_row(none, depot, noon - 1us)?.status == :out_of_touch

  depot.admit(3, offer, Clock.monotonic())
  ledger.refuse(offer, :bay_taken)
  expect ledger.next_row(none, depot, each(noon - 1h, noon + 1h))?.status == :in_line
}

test "what's received is rounded down, and counts for as long as the depot holds it" {
  (size, percent) = each((0, 0), (1, 100), (32 * 1024 + 1, 96), (102_400, 32), (16 << 20, 0))
  file = file_of("t1", size)
  var ledger = Ledger(), depot = empty_depot()
  ledger.owe(file.offer, 3, noon, :waiting)
  depot.admit(3, file.offer, Clock.monotonic())
  expect ledger.next_row(none, depot, noon)?.received == 0

  if size > 0 {
    var round = depot.begin_round(noon, Clock.monotonic()) else panic("a truck is waiting")
    for slot, index in copy round.bursts[0].wanted {
      round.bursts[0].hear_chunk(slot, file.chunk(index), Clock.monotonic())
    }

    depot.end_round(round, noon, Clock.monotonic())
  }

  expect ledger.next_row(none, depot, noon)?.received == percent
  depot.set_aside_upload(3)
  expect ledger.next_row(none, depot, noon)?.received == percent
  expect ledger.next_row(none, empty_depot(), noon)?.received == 0
}

// Each bit picks one of two trucks, names, sizes or hashes.
type FileNumber = Int where 0 <= it < 16

fn numbered(number: FileNumber) -> Offer {
  Offer {
    truck: if number % 2 == 0 { "t1" } else { "t10" },
    name: if number / 2 % 2 == 0 { "day.csv" } else { "bins.csv" },
    size: number / 4 % 2,
    sha256: [u8(number / 8); 32],
  }
}

type Change = offered(FileNumber, leaves_in: u8) | stored(FileNumber)

test "a file that's owed throughout a listing is in it once, whatever else comes and goes" (
  at_first: List<FileNumber>,
  between_rows: List<List<Change>>,
) {
  var ledger = Ledger(), listed = List<Offer>(), throughout = Set.of(at_first)
  for number in at_first { ledger.owe(numbered(number), 1, noon, :waiting) }
  while ledger.next_row(listed.last(), empty_depot(), noon) is some(row) {
    for change in between_rows.get(listed.size) else [] {
      match change {
        :offered(number, minutes) => ledger.owe(numbered(number), 2, noon + 1m * minutes, :waiting)
        :stored(number) => {
          ledger.settle(numbered(number))
          _ = throughout.swap_remove(number)
        }
      }
    }

    expect not listed.has(row.offer)
    listed.push(row.offer)
  }

  expect throughout.all(number => listed.has(numbered(number)))
}
