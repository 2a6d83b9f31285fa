// Tells the stops that a new list adds from those that the visitor already had.

// Each listed stop is either kept or added, and all three are in the list's order.
pub data Route { listed: List<Text>, kept: List<Text>, added: List<Text> }

spec fn mentions(stops: [Text], service: Text) -> Int { stops.count(stop => stop == service) }

pub spec fn adds_a_stop(replaced: [Text], listed: [Text]) -> Bool {
  any service in listed { mentions(listed, service) > mentions(replaced, service) }
}

// Where the list names a service more often than the replaced stops did, the later mentions are
// added.
pub fn Route.new(replaced: [Text], listed: [Text]) -> Route {
  claim result.listed == listed
  claim result.added.is_empty() == not adds_a_stop(replaced, listed)
  claim every service: Text {
    mentions(result.kept, service) == min(mentions(listed, service), mentions(replaced, service))
      and mentions(result.kept, service) + mentions(result.added, service)
        == mentions(listed, service)
  }

  var unused = Map<Text, Int>(), kept = List<Text>(), added = List<Text>()
  for at, stop in replaced {
    invariant every service: Text {
      (unused.get(service) else 0) == mentions(replaced[..at], service)
    }

    unused.increment(stop)
  }

  for at, stop in listed {
    invariant every service: Text {
      mentions(kept, service) == min(mentions(listed[..at], service), mentions(replaced, service))
        and mentions(kept, service) + mentions(added, service) == mentions(listed[..at], service)
        and mentions(kept, service) + (unused.get(service) else 0) == mentions(replaced, service)
    }

    left = unused.get(stop) else 0
    if left > 0 {
      unused[stop] = left - 1
      kept.push(stop)
    } else {
      added.push(stop)
    }
  }

  Route { listed: copy listed, kept, added }
}

expect Route.new(["rfc", "pay", "rfc"], ["pay", "rfc"]).added.is_empty()

test "the later mentions of a service are the added ones" {
  route = Route.new(["pay", "rfc"], ["rfc", "visa", "rfc", "pay", "pay"])
  expect route.kept == ["rfc", "pay"] and route.added == ["visa", "rfc", "pay"]
}
