// Reads the words off a screen, as a player would. `sketch.seen_on` reads the pitch.
import ../sketch { seen_on, without_rough }

pub const quit_question = "Quit this match? It will be lost."

// What the sidebar has beside this label, from top to bottom.
pub fn fields(screen: Str, label: Str) -> List<Text> {
  screen.lines().filter_map(line => {
    beside_pitch = try line.cut_text("▌").1
    value = try beside_pitch.trim().strip_prefix(label)
    "{value.trim()}"
  })
}

// The two lines of commentary, and then the key help.
pub fn footer(screen: Str) -> List<Text> { screen.lines()[21..].map(line => "{line.trim()}") }

// The rival that the sidebar names.
pub fn rival_on(screen: Str) -> Text { fields(screen, "○ Rival:").join(" and ") }

// All that the look back has to repeat of a screen.
pub fn facts(screen: Str) -> List<Text> {
  ["{screen.lines()[0]}", footer(screen)[0]]
    + without_rough(seen_on(screen))
    + ["score", "cards", "distance²"].flat_map(label => fields(screen, label))
}
