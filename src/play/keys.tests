// What the terminal sends for each key that isn't a letter or a digit.

pub const up = "\x1b[A"
pub const down = "\x1b[B"
pub const right = "\x1b[C"
pub const left = "\x1b[D"
pub const escape = "\x1b"
pub const enter = "\r"
pub const space = " "

// Space skips one thing at a time, so each use of it has a name.
pub const skip_ball = space
pub const skip_pause = space
pub const step_replay = space

// The rival pauses to think, and then its ball rolls.
pub const skip_rival = skip_pause + skip_ball
