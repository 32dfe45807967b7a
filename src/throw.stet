// What a side chooses on its turn.
import ./grid { Heading, Square }

// A card's number, which is how many squares of smooth gravel its ball can cross.
pub type Strength = Int where 4 <= it <= 9

pub table Direction | slope: grid.Unit {
  up                | -1
  straight          | 0
  down              | 1
}

pub fn Direction.heading(self) -> Heading { Heading { right: 1, down: @slope } }

pub type Delivery = roll | lob

pub data Throw { start: Square, direction: Direction, strength: Strength, delivery: Delivery }

// The square that's this far from the start, or none if a board is in the way.
pub fn Throw.square_at(self, distance: Int) -> Square? {
  @start.shifted(distance, distance * @direction.slope)
}
