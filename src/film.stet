// A throw as a series of scenes, for showing it step by step.
import ./end { Turn }
import ./grid { Square }
import ./motion { Event, Force, Motion }
import ./pitch { Ball, Kind, Pitch }

pub type Action = released | flew | landed | moved(Event)

// What one ball did, and how things stood after that. In a hit, `force` is what was passed on or
// shared. Otherwise it's all that the ball has left. A ball in the air isn't on the pitch yet.
pub data Scene {
  action: Action,
  ball: Kind,
  square: Square,
  force: Force,
  // The force that a wedge gave to neither ball.
  lost: Force = 0,
  hit: List<Ball> = [],
  pitch: Pitch,
}

pub fn Scene.is_hit(self) -> Bool { not @hit.is_empty() }

pub fn Scene.is_airborne(self) -> Bool { @action is :released | :flew }

pub fn scenes(turn: Turn) -> List<Scene> {
  claim never panics

  // A film ends with the balls where the throw really leaves them.
  claim result.last()?.pitch == motion.outcome(turn.before, turn.side, turn.throw)

  // It starts from the pitch as it was, and shows every step on the ground, in order.
  claim result.first()?.pitch == turn.before
  claim lies_shown(result) == Motion.new(turn.before, turn.side, turn.throw).course()

  // Nothing on the ground moves while the ball is in the air.
  claim every scene in result {
    if scene.is_airborne() { scene.pitch == turn.before }
  }

  throw = turn.throw
  release = Scene {
    action: :released,
    ball: :steel(turn.side),
    square: throw.start,
    force: throw.strength,
    pitch: turn.before,
  }

  var film: List<Scene> = [release], moving = Motion.new(turn.before, turn.side, throw)
  (_, flown) = motion.touchdown(turn.before, throw)
  spec launch = moving
  for distance in 1..=flown {
    invariant lies_shown(film) == []
    invariant film.first() == release

    square = throw.square_at(distance) else panic("a lob stays inside the boards")
    aloft = Scene { ..release, action: :flew, square, force: throw.strength - distance }
    film.push(
      if distance < flown { aloft } else { Scene { ..aloft, action: :landed, pitch: moving.pitch } }
    )
  }

  while next_scene(edit moving) is some(scene) {
    invariant moving.force() <= 9
    invariant lies_shown(film) + moving.course() == launch.course()
    invariant film.first() == release
    invariant film.last()?.pitch == moving.pitch or moving == launch
    invariant launch.course().last() == (moving.course().last() else moving.pitch)

    film.push(scene)
  }

  film
}

spec fn lies_shown(scenes: [Scene]) -> [Pitch] {
  scenes.filter(scene => scene.action is :moved(_)).map(scene => scene.pitch)
}

fn next_scene(edit moving: Motion) -> Scene? {
  proved require moving.force() <= 9
  claim (result is none) == (old moving).pushes.is_empty()
  claim moving == motion.stepped(old moving)
  claim if result is some(scene) { scene.action is :moved(_) and scene.pitch == moving.pitch }

  // A wedge's scene accounts for all of its force: two equal shares, and at most 1 that's lost.
  claim if result is some(scene) and scene.action is :moved(:wedged(_, _)) {
    scene.force + scene.lost == (old moving).pushes.last()?.force
      and scene.force % 2 == 0
      and scene.lost <= 1
  }

  push = try moving.pushes.last()
  waiting = total_force(moving) - push.force
  event = try moving.step()
  ball = moving.pitch.balls[push.ball]
  hit: List<Ball> = match event {
    :struck(other) | :glanced(other) => [moving.pitch.balls[other]]
    :wedged(first, second) => [moving.pitch.balls[first], moving.pitch.balls[second]]
    :rolled | :stuck | :rebounded => []
  }

  force = if hit.is_empty() { force_of(moving, push.ball) } else { total_force(moving) - waiting }
  Scene {
    action: :moved(event),
    ball: ball.kind,
    square: ball.square,
    force,
    lost: if event is :wedged(_, _) { push.force - force } else { 0 },
    hit,
    pitch: moving.pitch,
  }
}

fn total_force(moving: Motion) -> Int { moving.pushes.sum(push => push.force) }

// A ball has two pushes if it's hit while its share of a glancing hit is waiting.
fn force_of(moving: Motion, ball: Size) -> Int {
  moving.pushes.sum(push => if push.ball == ball { push.force } else { 0 })
}

// The scenes up to and including the first hit.
pub fn until_first_hit(scenes: [Scene]) -> [Scene] {
  hit = scenes.find_where(scene => scene.is_hit()) else return scenes
  scenes[..hit + 1]
}

// A film, and the scene of it that's on the screen.
pub type Playback { pub readonly scenes: List<Scene>, pub readonly position: Size = 0 }
  where position < scenes.size

pub fn Playback.new(turn: Turn) -> Playback { Playback { scenes: scenes(turn) } }

pub fn Playback.current(self) -> read Scene { @scenes[@position] }

pub fn Playback.so_far(self) -> [Scene] { @scenes[..@position + 1] }

pub fn Playback.is_finished(self) -> Bool { @position + 1 == @scenes.size }

// The release, each hit and the final lie are worth lingering on.
pub fn Playback.is_at_key_scene(self) -> Bool {
  @position == 0 or @current().is_hit() or @is_finished()
}

pub fn Playback.advance(edit self) {
  if not @is_finished() { @position += 1 }
}
