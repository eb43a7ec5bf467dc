// The trucks that the office expects to hear from.
import /share/terms { Name }
import ./connection { Connection }

pub data BadLine { number: Int }

pub BadLine is Shown {
  fn text(self) -> LogLine { "line {@number} of the fleet file isn't a truck's name" }
}

pub fn parse(bytes: [u8]) -> Set<Name> {
  var trucks = Set<Name>()
  text = bytes.utf8_lossy()
  for index, line in text.lines() {
    if not line.is_blank() {
      trucks.add(Name.of(line) else fail BadLine { number: index + 1 })
    }
  }

  trucks
}

// Returns those of the trucks that have had no file stored within that time.
pub fn stored_nothing(
  edit connection: Connection,
  trucks: Set<Name>,
  since: Duration,
) -> List<Name> {
  var found = List<Name>()
  for truck in trucks {
    age: Duration? = connection.ask(:ask_truck(truck), reply => match reply {
      :last_stored(asked, age) if asked == truck => some(age)
      else => none
    })

    if not (age is some(time) and time <= since) { found.push(truck) }
  }

  found
}
