// The state of the interface. This module knows nothing about the screen.
import ./jobs { Catalog }

pub type App { pub readonly catalog: Frozen<Catalog>, pub selected: Size = 0 }

pub fn App.new(take catalog: Catalog) -> App { App { catalog: Frozen.of(catalog) } }
