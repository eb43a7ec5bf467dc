test leaves_text {
  1us        => "in 0s"
  1m - 1us   => "in 59s"
  1m         => "in 1m"
  1h - 1us   => "in 59m"
  90m        => "in 1h"
  24h - 1us  => "in 23h"
  24h        => "in 1d"
  24h * 1000 => "in 1000d"
  0s         => "0s ago"
  -10.5s     => "10s ago"
  -3h        => "3h ago"
  -49h       => "2d ago"
}

fn listed(truck: terms.Name, name: terms.Name, hash: u8, left: Duration, status: Status) -> Listed {
  at = Moment.from_seconds(1_800_000_000)
  offer = Offer { truck, name, size: 9 - hash, sha256: [hash; 32] }
  Listed { row: OwedRow { offer, bay: 12, leaves: at + left, received: hash, status }, at }
}

test "the earliest departure comes first, with ties by truck, name and hash" {
  rows = [
    listed("t1", "a", 0, 45m, :in_line),
    listed("t2", "a", 0, 44m, :out_of_touch),
    listed("t10", "b", 2, 44m, :refused(:not_saved)),
    listed("t10", "b", 1, 44m, :refused(:damaged)),
    listed("t10", "a", 3, 44m, :refused(:busy)),
    listed("t9", "day.csv", 0, 1s, :refused(:bay_taken)),
    listed("t9", "z", 0, -3h, :left_unfinished),
  ]
  expect format(rows).trim_end() == """
    Truck  File     Bay  Received  Leaves  State
    t9     z         12        0%  3h ago  left unfinished
    t9     day.csv   12        0%   in 1s  bay taken
    t10    a         12        3%  in 44m  no room
    t10    b         12        1%  in 44m  damaged
    t10    b         12        2%  in 44m  couldn't save
    t2     a         12        0%  in 44m  out of touch
    t1     a         12        0%  in 45m  in line
    """
}
