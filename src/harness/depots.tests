// A Depot for tests that call its rules directly, with no server.
import /src/depot { Depot }
import /src/links { Link }
import /src/planner { GroupSize, Policy }
import /src/radio_map { Pair, RadioMap }

// It has no trucks, and the server's default options.
pub fn empty_depot(
  max_group: GroupSize = 8,
  last_call: Duration = 0s,
  links: Map<Pair, Link> = Map(),
) -> Depot {
  Depot(Policy { max_group, retest_after: 1h }, turn_ms: 100, last_call, RadioMap(Map(), links))
}
