// The state of the interface.
import ./layout { Layout }

pub data App { layout: Layout }

pub fn App.new() -> App { App { layout: Layout.new() } }
