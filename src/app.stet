// The state of the interface. This module knows nothing about the screen.
import ./jobs { Catalog }
import ./run_log { RunLog }

pub type App {
  pub readonly catalog: Frozen<Catalog>,
  pub readonly log: Frozen<RunLog>,
  pub selected: Size = 0,
}

pub fn App.new(take catalog: Catalog, take log: RunLog) -> App {
  App { catalog: Frozen.of(catalog), log: Frozen.of(log) }
}
