// The state of the interface, and what the user can do to it. It knows nothing about the screen.
import ./sheet { Sheet }

pub type App { pub readonly sheet: Sheet }

pub fn App.new(take sheet: Sheet) -> App { App { sheet } }
