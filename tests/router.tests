// A lookup that asks a port, so that a test can see its calls and make one fail.

import roa { Origin, Prefix }
import ./written

pub port Router {
  announced(origin: Origin) readonly within 5s -> routes(List<Prefix>) | down
}

pub data RouterDown { origin: Origin }

pub fn ask_router(origin: Origin) -> List<Prefix> {
  :routes(found) = Router.announced(origin) else fail RouterDown { origin }
  found
}

// `routes` is in the form that `written.routes` reads.
pub data FakeRouter { routes: Text = "", down_for: Origin? = none }

pub FakeRouter is Router {
  fn announced(self, origin: Origin) -> Router.announced {
    if @down_for == origin { return :down }
    :routes(written.announced_by(origin, @routes) catch e { panic("{e}") })
  }
}
