// Tells the stops that a new list adds from those that the visitor already had.

// Each listed stop is either kept or added, and all three are in the list's order.
pub data Route { listed: List<Text>, kept: List<Text>, added: List<Text> }

// Where the list names a service more often than the replaced stops did, the later mentions are
// added.
pub fn Route.new(replaced: [Text], listed: [Text]) -> Route {
  var unused = Map<Text, Int>(), kept = List<Text>(), added = List<Text>()
  for stop in replaced { unused.increment(stop) }
  for stop in listed {
    left = unused.get(stop) else 0
    if left > 0 {
      unused[stop] = left - 1
      kept.push(stop)
    } else {
      added.push(stop)
    }
  }

  Route { listed: copy listed, kept, added }
}

expect Route.new(["rfc", "pay", "rfc"], ["pay", "rfc"]).added.is_empty()

test "the later mentions of a service are the added ones" {
  route = Route.new(["pay", "rfc"], ["rfc", "visa", "rfc", "pay", "pay"])
  expect route.kept == ["rfc", "pay"] and route.added == ["visa", "rfc", "pay"]
}
