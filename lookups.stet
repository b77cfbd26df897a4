// Asks the caller's lookup what each origin announces.

import ./prefix { Prefix }
import ./routes { Announcement, Origin }

// Looks up each origin once, in the order given, and stops at the first failure.
pub fn look_up_all<E>(
  origins: [Origin],
  announced_by: readonly fn(Origin) -> List<Prefix> fails E,
) -> Set<Announcement> fails E {
  claim if succeeds {
    every route: Announcement { result.has(route) == was_listed(route) }
  }

  claim if succeeds {
    every route: Announcement {
      result.has(route)
        == (origins.has(route.origin) and announced_by(route.origin).has(route.prefix))
    }
  }

  claim fails == look_up_one failed _
  claim before look_up_one(origin, _) { may_look_up(origins, origin) }
  claim if succeeds {
    every origin in origins { look_up_one(origin) called }
  }

  var announced = Set<Announcement>()
  distinct = Set.of(origins).into_list()
  for at, origin in distinct {
    invariant every route: Announcement { announced.has(route) == was_listed(route) }
    invariant every route: Announcement {
      announced.has(route)
        == (distinct[..at].has(route.origin) and announced_by(route.origin).has(route.prefix))
    }

    invariant every other: Origin { look_up_one(other) called == distinct[..at].has(other) }
    invariant look_up_one never failed

    add_origin(edit announced, origin, look_up_one(origin, announced_by))
  }

  announced
}

// A claim can't ask about the calls of a parameter, so every lookup has to go through here.
pub fn look_up_one<E>(
  origin: Origin,
  announced_by: readonly fn(Origin) -> List<Prefix> fails E,
) -> List<Prefix> fails E {
  announced_by(origin)
}

// The lookup for the announcement's origin listed its prefix.
pub spec fn was_listed(route: Announcement) -> Bool {
  any look_up_one(origin, _) returned blocks { origin == route.origin and blocks.has(route.prefix) }
}

// The caller gave this origin, it hasn't been looked up yet, and no lookup has failed.
pub spec fn may_look_up(origins: [Origin], origin: Origin) -> Bool {
  origins.has(origin) and look_up_one(origin) never called and look_up_one never failed
}

fn add_origin(edit announced: Set<Announcement>, origin: Origin, blocks: [Prefix]) {
  claim every route: Announcement {
    announced.has(route)
      == ((old announced).has(route) or (route.origin == origin and blocks.has(route.prefix)))
  }

  for at, block in blocks {
    invariant every route: Announcement {
      announced.has(route)
        == ((old announced).has(route)
          or (route.origin == origin and blocks[..at].has(route.prefix)))
    }

    announced.add(Announcement { origin, prefix: block })
  }
}
