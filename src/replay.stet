// The decisive throw of a match, as it's shown again.
import ./end { Turn }
import ./film { Playback }

pub type Replay {
  pub readonly turn: Turn,
  pub readonly playback: Playback,
  // Whether the captions have given way to the result.
  pub readonly is_over: Bool = false,
}

pub fn Replay.new(turn: Turn) -> Replay { Replay { turn, playback: Playback.new(turn) } }

// The result takes the place of the last scene's caption, but waits a step if that's a hit.
pub fn Replay.advance(edit self) {
  was_finished = @playback.is_finished()
  @playback.advance()
  @is_over = was_finished or (@playback.is_finished() and not @playback.current().is_hit())
}
