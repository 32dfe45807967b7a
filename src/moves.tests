// Ways for a test to play throws without the screen.
import ./contest { Contest }
import ./end { End }
import ./pitch { Side }
import ./sketch { straight }
import ./throw { Strength, Throw }

// Rolls each card that's left in the end along the row that's given for it, strongest first.
pub fn roll_the_rest(edit contest: Contest, row_for: fn(Side, Strength) -> Int) {
  while contest.end.thrower() is some(side) {
    card = contest.end.cards(side).last() else panic("the thrower has no cards")
    contest.play(side, straight(row_for(side, card), card))
  }
}

// Rolls what's left of the end along the top and bottom boards, far from the jack.
pub fn throw_away_the_rest(edit contest: Contest) {
  roll_the_rest(edit contest, (side, _) => if side is :you { 0 } else { 8 })
}

// The throw that a generated number picks, out of all that the side could make.
pub fn drawn_throw(end: End, side: Side, choice: u16) -> Throw {
  throws = end.throws(side)
  throws[choice % throws.size]
}

// The end after one throw for each generated number, by whichever side is due.
pub fn after_drawn_throws(take end: End, choices: [u16]) -> End {
  for choice in choices {
    side = end.thrower() else panic("the end stopped early")
    end.play(side, drawn_throw(end, side, choice))
  }

  end
}
