// What the screen shows, and what each key does.
import extra/term_ui as ui
import extra/tui { Style }
import ./app { App }
import ./picture

// This runs again after every key or timer, so change the state only inside a handler, such as
// `if ui.is_pressed(…)` or `if ui.every(…)`.
pub fn show(edit app: App) {
  ui.label(" Boules on Squared Gravel", style: Style { bold: true })
  ui.canvas(:fixed(picture.width), :fixed(picture.height), (edit frame) => {
    picture.draw_ground(edit frame, app.ground)
    picture.draw_jack(edit frame, app.ground, app.ground.jack)
  })

  if ui.is_pressed(:char('q'), help: "quit") { ui.quit() }
  ui.key_help()
}
