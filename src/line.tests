fn line_of(bays: [Bay]) -> Line {
  var line = Line.new()
  for bay in bays { line.join(bay) }
  line
}

test "a truck goes to the back after its turn, and not for asking again" {
  var line = line_of([5, 6, 7])
  line.join(5)
  expect line.bays() == [5, 6, 7]
  line.advance([6])
  line.leave(7)
  expect line.bays() == [5, 6]
}

test "in a full depot, the last truck is served in time however the other rounds are spent" {
  var line = line_of(List.filled_by(terms.max_bays, i => i + 1))
  expect line.places[254] == Place { bay: 255, due: 1020 }
  while line.round < 1020 {
    front = line.places[0].bay
    line.advance([if line.is_fair_round() { front } else { 1 }])
    expect line.places.all(place => line.round <= place.due)
  }
}
