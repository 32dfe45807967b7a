// The page of rules.
import extra/term_ui as ui
import extra/tui { Style }
import ./contest { points_to_win }

const topics = [
  (
    "Cards",
    "Each side throws six balls in an end, with the cards 4 to 9, once each. A card is the force that its ball sets off with.",
  ),
  ("Roll", "A smooth square costs 1, a rough one ░░ costs 2, and a rebound from a board costs 1."),
  (
    "Lob",
    "The ball flies over everything, and lands with 2 left to roll. It drops early at a board, or if its square is taken.",
  ),
  (
    "Head-on",
    "The ball stops, and the one that it struck inherits all its force. That passes through a whole row of balls.",
  ),
  (
    "Glancing",
    "On a diagonal, a ball clips any ball beside its path. They part at a right angle, and split the force. The clipped ball gets the larger half. A ball that clips two at once wedges between them, and stops. Each of the two gets half of its force, and an odd 1 is lost.",
  ),
  (
    "Nearness",
    "Distance² is across² + down². If the nearest balls tie, the next nearest decide. The farther side throws next.",
  ),
  (
    "Score",
    "Each ball that beats all of the other side's is a point, and a tie-break is worth one. The first to {points_to_win} wins.",
  ),
]

pub fn show() {
  ui.column(height: :fill, gap: 1, padding: (1, 0), () => {
    for (title, text) in topics {
      ui.row(() => {
        ui.label(title, style: Style { bold: true }, width: :fixed(10))
        ui.text(text, width: :fill)
      })
    }
  })
}
