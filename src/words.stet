// Every sentence of the commentary. commentary.stet chooses among them.
import ./contest { Contest, Place }
import ./end { End, Turn }
import ./film { Scene }
import ./measure { Lead }
import ./pitch { Kind, Pitch, Side }
import ./throw { Throw }

pub const object_of_the_game = "Leave your steel balls nearest the yellow jack."
pub const motto = "There's no aim and no luck: only the numbers count."
pub const start_is_taken = "A ball is on that starting square."
pub const rival_is_thinking = "The rival is thinking…"
pub const replay_title = "Replay of the decisive throw"

// The end's latest throw and who holds the end after it, or who opens if it has had none.
pub fn news(end: End) -> Text {
  turn = end.turns.last() else return opening(end.opener)
  report(turn, film.scenes(turn), end.pitch)
}

// A throw, and who holds the end on the pitch that it left.
pub fn report(turn: Turn, scenes: [Scene], after: Pitch) -> Text {
  "{summary(turn, scenes)} {standing(measure.lead(after))}"
}

table opening(opener: Side) -> Text {
  :you   => "You open this end."
  :rival => "The rival opens this end."
}

pub fn hint(throw: Throw) -> Text { "Hint: {throw.delivery.name} the {throw.strength}." }

// What a side threw, and what it hit first.
fn summary(turn: Turn, scenes: [Scene]) -> Text {
  hit = if scenes.first_where(scene => scene.is_hit()) is some(scene) {
    " into {target(scene)}"
  } else {
    ""
  }

  "{subject(turn.side)} {thrown(turn.throw)}{hit}."
}

// This leaves out what the throw hits, or the longest lines wouldn't fit in 80 columns.
pub fn champions_choice(throw: Throw, lead: Lead?) -> Text {
  "The champion would have {thrown(throw)}. {standing(lead)}"
}

pub const champion_agrees = "The champion would have done the same."

fn thrown(throw: Throw) -> Text {
  verb = if throw.delivery is :lob { "lobbed" } else { "rolled" }
  article = if throw.strength == 8 { "an" } else { "a" }
  "{verb} {article} {throw.strength}"
}

pub fn caption(scene: Scene) -> Text {
  force = scene.force
  deed = match scene.action {
    :released => "sets off with a force of {force}"
    :flew => "is in the air, with {force} left"
    :landed => "lands with {force} left"
    :moved(:rolled) if force == 0 => "comes to rest"
    :moved(:rolled) if scene.pitch.ground.is_rough(scene.square) =>
      "drags through the rough, with {force} left"
    :moved(:rolled) => "rolls on, with {force} left"
    :moved(:stuck) if force == 0 => "stops short of the rough"
    :moved(:stuck) => "turns from the rough, with {force} left"
    :moved(:rebounded) if force == 0 => "stops at the board"
    :moved(:rebounded) => "rebounds from the board, with {force} left"
    :moved(:struck(_)) => "strikes {target(scene)}, which inherits {force}"
    :moved(:glanced(_)) => "glances off {target(scene)}, and they split {force}"
    :moved(:wedged(_, _)) if force == 0 =>
      "wedges between {target(scene)}, and its last {scene.lost} is lost"
    :moved(:wedged(_, _)) if scene.lost > 0 =>
      "wedges between {target(scene)}, which get {force / 2} each, and {scene.lost} is lost"
    :moved(:wedged(_, _)) => "wedges between {target(scene)}, which get {force / 2} each"
  }

  name = ball_name(scene.ball)
  "{name[..1].upper_ascii()}{name[1..]} {deed}."
}

// What a planned throw would do first, or how it would leave the end.
pub fn forecast(scenes: [Scene], shows_outcome: Bool) -> Text {
  last = scenes[scenes.size - 1]
  if shows_outcome {
    return "After this throw: {standing(measure.lead(last.pitch))}"
  }

  if scenes.first_where(scene => scene.is_hit()) is some(hit) { return caption(hit) }
  "Your ball stops at distance² {measure.squared_distance(last.square, last.pitch.jack())}."
}

pub fn standing(lead: Lead?) -> Text {
  found = lead else return "The sides lie level."
  verb = if found.side is :you { "hold" } else { "holds" }
  "{subject(found.side)} {verb} {found.points.with_noun("point", "points")}."
}

// How an end that's over turned out, or the match if that's over too.
pub fn result(contest: Contest) -> Text {
  if contest.winner() is some(winner) {
    verb = if winner is :you { "win" } else { "wins" }
    score = "{contest.score(winner)} to {contest.score(winner.other())}"
    return "{subject(winner)} {verb} the match, {score}!"
  }

  match measure.holder(contest.end.pitch) {
    some(:you) => "You take the end."
    some(:rival) => "The rival takes the end."
    none => "Nobody scores in this end."
  }
}

// This follows the replay.
pub fn verdict(contest: Contest) -> Text { "That throw decided it. {result(contest)}" }

// Which throw was made from this place, out of those that its end has had so far.
pub fn position(contest: Contest, place: Place) -> Text {
  "End {place.end + 1}, throw {place.throws + 1} of {contest.end_at(place.end).turns.size}."
}

pub fn take_back_question(count: Int) -> Text {
  "Take back {count.with_noun("throw", "throws")}, and play on from there?"
}

fn subject(side: Side) -> Str {
  match side {
    :you => "You"
    :rival => "The rival"
  }
}

fn target(scene: Scene) -> Str {
  [ball] = scene.hit else return "two balls"
  if ball.kind != scene.ball { return ball_name(ball.kind) }
  if ball.kind == :steel(:you) { "another of yours" } else { "another of the rival's" }
}

table ball_name(kind: Kind) -> Str {
  :jack          => "the jack"
  :steel(:you)   => "your ball"
  :steel(:rival) => "a rival ball"
}
