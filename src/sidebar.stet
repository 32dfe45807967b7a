// The column beside the pitch: each side's score, cards and distances, and the player's choices.
import extra/term_ui as ui
import extra/tui { Run, Style }
import ./app { App }
import ./end
import ./measure
import ./picture
import ./pitch { Side }
import ./rival { Level }

const muted = Style { dim: true }

// A side's nearest few balls are the ones that matter, and the ones that fit.
const distances_shown = 4

pub fn show(app: App) {
  ui.column(width: :fill, gap: 1, padding: (0, 1), () => {
    if app.stage is :choosing { return show_menu(app) }
    show_side(app, :you, "You")
    show_side(app, :rival, "Rival: {app.rival_shown().title}")
    if app.is_turn_of(:you) { show_choices(app) }
    if app.is_between_ends() { show_next_end_keys() }
    if app.stage is :looking_back(look, _) and not look.asks_to_take_back { show_look_back_keys() }
  })
}

fn show_menu(app: App) {
  ui.column(() => {
    show_field("↑ ↓", [Run { text: "Rival", style: Style { bold: true } }])
    for level in Level.all {
      is_chosen = level == app.chosen_rival
      ui.label("{if is_chosen { "▸" } else { " " }} {level.title}", style: Style {
        bold: is_chosen,
      })
    }
  })

  ui.text("The {app.chosen_rival.name} {app.chosen_rival.habit}.")
  show_field("← →", [
    Run { text: "Ground {app.contest.ground_number}", style: Style { bold: true } },
  ])
}

fn show_side(app: App, side: Side, name: Str) {
  color = picture.color_of(:steel(side))
  contest = app.contest_shown()
  score = contest.score(side)
  pitch = if app.stage is :replaying(replay) {
    replay.playback.current().pitch
  } else {
    contest.end.pitch
  }

  nearest =
    measure.distances(pitch, side).first_items(distances_shown).map(distance => "{distance}")
  ui.column(() => {
    ui.label("{if side is :you { "●" } else { "○" }} {name}", style: Style { color, bold: true })
    show_field("score", [Run { text: "{score}", style: Style { bold: true } }])
    show_field("cards", end.all_cards.flat_map(card => card_runs(app, side, card)))
    show_field("distance²", [Run { text: nearest.join(" ") }])
    if side is :you {
      show_count("hints", app.help.hint_count)
      show_count("retries", app.help.retry_count)
    }
  })
}

fn show_count(label: Str, count: Int) {
  if count > 0 { show_field(label, [Run { text: "{count}" }]) }
}

fn card_runs(app: App, side: Side, card: Int) -> List<Run> {
  if not app.contest_shown().end.holds_card(side, card) {
    return [Run { text: "· ", style: muted }]
  }

  is_picked = side is :you and app.is_turn_of(:you) and card == app.setup.plan.strength
  style = Style { color: picture.color_of(:steel(side)), reverse: is_picked }
  [Run { text: "{card}", style }, Run { text: " " }]
}

fn show_choices(app: App) {
  plan = app.setup.plan
  ui.column(() => {
    ui.label("Your throw", style: Style { bold: true })
    show_field("arrows", [Run { text: "starting square" }])
    show_field("d", [Run { text: "{picture.arrow(plan.direction)} {plan.direction.name}" }])
    show_field("4 to 9", [Run { text: "card {plan.strength}" }])
    show_field("l", [Run { text: plan.delivery.name }])
    show_field("v", [
      Run { text: if app.shows_outcome { "whole outcome" } else { "to first hit" } },
    ])
  })
}

fn show_next_end_keys() {
  ui.column(() => {
    ui.label("Next end", style: Style { bold: true })
    show_field("↑ ↓", [Run { text: "change the rival" }])
  })
}

fn show_look_back_keys() {
  ui.column(() => {
    ui.label("Looking back", style: Style { bold: true })
    show_field("← →", [Run { text: "throw by throw" }])
    show_field("↑ ↓", [Run { text: "end by end" }])
  })
}

fn show_field(label: Str, value: List<Run>) {
  ui.styled_text([Run { text: label.pad_end(10), style: muted }] + value, wraps: false)
}
