// The throw that the champion would make in the player's place, for a hint or the look back.
import ./end { End }
import ./rival
import ./throw { Throw }

// The champion plans for longer than a held key takes to repeat, so its latest answer is kept. That
// goes with the end as it stood, so nothing has to clear it when a throw is made or taken back.
pub type Adviser { latest: Answer? = none }

type Answer { end: End, throw: Throw }
  claim @end.allows(:you, @throw) and @throw == rival.choose(@end, :you, :champion)

pub fn Adviser.new() -> Adviser { Adviser {} }

spec fn Adviser.has_answered(self, end: End) -> Bool { @latest is some(known) and known.end == end }

pub fn Adviser.throw_for(edit self, end: End) -> Throw {
  proved require end.thrower() == :you

  // It's the champion's throw for just this position, whatever was asked before.
  claim result == rival.choose(end, :you, :champion) and end.allows(:you, result)

  // Asking again takes no planning.
  claim @has_answered(end)
  claim if (old self).has_answered(end) { rival.choose never called }

  if @latest is some(known) and known.end == end { return known.throw }
  throw = rival.choose(end, :you, :champion)
  @latest = Answer { end, throw }
  throw
}
