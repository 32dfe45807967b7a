// The throw that the player is setting up. Each turn has a new Setup.
import ./grid { Square }
import ./throw { Delivery, Direction, Strength, Throw }

pub data Setup { plan: Throw, hint: Hint = :unasked }

// Whether the player has had a hint in this turn, and has changed the throw since.
pub type Hint = unasked | showing | changed

// Every end starts with this set up.
pub const first_plan = Throw {
  start: Square { column: 0, row: 4 },
  direction: :straight,
  strength: 6,
  delivery: :roll,
}

// A hint stays on the screen until the throw really changes.
fn Setup.change_plan(edit self, plan: Throw) {
  if @hint is :showing and plan != @plan { @hint = :changed }
  @plan = plan
}

pub fn Setup.move_start(edit self, right: Int, down: Int) {
  if @plan.start.shifted(right, down) is some(square) and square.is_start() {
    @change_plan(Throw { ..@plan, start: square })
  }
}

pub fn Setup.turn_direction(edit self) {
  direction: Direction = match @plan.direction {
    :straight => :up
    :up => :down
    :down => :straight
  }

  @change_plan(Throw { ..@plan, direction })
}

pub fn Setup.switch_delivery(edit self) {
  delivery: Delivery = match @plan.delivery {
    :roll => :lob
    :lob => :roll
  }

  @change_plan(Throw { ..@plan, delivery })
}

pub fn Setup.pick_card(edit self, card: Strength) {
  @change_plan(Throw { ..@plan, strength: card })
}

// The same throw with the nearest of these cards, or the earlier of two that are as near.
pub fn Setup.plan_with_nearest(self, cards: [Strength]) -> Throw {
  nearest = cards.min_by(card => (card - @plan.strength).abs()) else return @plan
  Throw { ..@plan, strength: nearest }
}
