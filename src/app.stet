// The state of the interface, and what the player can do to it.
import ./ground { Ground }

pub data App { ground: Ground }

pub fn App.new() -> App { App { ground: Ground.new(1, 1) } }
