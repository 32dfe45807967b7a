// What the terminal sends for each key that isn't a letter or a digit.

pub const up = "\x1b[A"
pub const down = "\x1b[B"
pub const right = "\x1b[C"
pub const left = "\x1b[D"
pub const enter = "\r"
pub const space = " "
pub const ctrl_c = "\x03"

// Space skips one thing at a time: a rolling ball, or the rival's pause and then its ball.
pub const skip_ball = space
pub const skip_rival = space + skip_ball
