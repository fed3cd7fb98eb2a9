// The state of the interface. This module knows nothing about the screen.

pub type App {}

pub fn App.new() -> App { App {} }
