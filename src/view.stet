// The layout of the screen. The view runs again after every key or timer. It leaves those to
// controls.stet, and changes nothing itself.
import extra/term_ui as ui
import extra/tui { Style }
import ./app { App }
import ./commentary
import ./contest { points_to_win }
import ./controls
import ./film
import ./picture
import ./rules
import ./sidebar

const min_columns = 80
const min_rows = 24

// The match waits while it's out of sight, since only `controls.run_match` runs its timers.
// The screen is the only port that it may use, so nothing in the game can draw on luck.
pub fn show(edit app: App) uses ui.View {
  ui.with_size((columns, rows) => {
    // The question takes the whole screen, so no other key is heard, and it fits a small terminal.
    if app.asks_to_quit {
      controls.handle_quit_question_keys(edit app)
      return show_quit_question()
    }

    if columns < min_columns or rows < min_rows {
      ui.text("Boules needs a terminal of at least {min_columns} by {min_rows}.")
    } else if app.shows_rules {
      rules.show()
      controls.handle_rules_keys(edit app)
    } else {
      show_match(app)
      controls.run_match(edit app)
    }

    // This comes after the other keys, so that quitting is listed last.
    controls.handle_quit_key(edit app)
    ui.row(padding: (1, 0), () => ui.key_help())
  })
}

fn show_quit_question() {
  ui.column(padding: (1, 0), () => {
    ui.text("Quit this match? It will be lost.", style: Style { bold: true })
    ui.key_help()
  })
}

fn show_match(app: App) {
  contest = app.contest_shown()
  place = "ground {contest.ground_number} · end {contest.end_number()} · first to {points_to_win}"
  ui.label(" Boules on Squared Gravel · {place}", style: Style { bold: true })
  ui.row(height: :fixed(picture.height), gap: 2, () => {
    show_pitch(app)
    sidebar.show(app)
  })

  ui.column(padding: (1, 0), () => {
    (first, second) = commentary.lines(app)
    ui.label(first)
    ui.label(second, style: Style { bold: true })
  })
}

fn show_pitch(app: App) {
  ui.canvas(:fixed(picture.width), :fixed(picture.height), (edit frame) => {
    if app.playback() is some(playback) {
      return picture.draw_scenes(edit frame, playback.so_far())
    }

    if app.stage is :looking_back(look, _) {
      return picture.draw_scenes(edit frame, film.scenes(look.turn()))
    }

    pitch = app.contest.end.pitch
    var shown = pitch
    match app.preview() {
      some(scenes) if app.shows_outcome => {
        picture.draw_scenes(edit frame, scenes)
        shown = scenes[scenes.size - 1].pitch
      }
      some(scenes) => picture.draw_path(edit frame, pitch, scenes)
      none => picture.draw_pitch(edit frame, pitch)
    }

    if app.is_turn_of(:you) { picture.draw_start(edit frame, pitch, shown, app.setup.plan) }
  })
}
