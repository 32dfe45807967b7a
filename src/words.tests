import ./grid { Square }
import ./ground { Ground, GroundNumber }
import ./moves { roll_the_rest }
import ./pitch { Pitch }
import ./sketch { at, pitch_of, straight }
import ./throw { Direction, Strength, Throw }

test "the commentary follows the force from ball to ball" {
  throw = Throw { ..straight(0, 5), direction: :down }
  turn = Turn { side: :rival, throw, before: pitch_of(["", "..o#Y", "", ".#"]) }
  scenes = film.scenes(turn)
  expect scenes.map(scene => caption(scene)) == [
    "A rival ball sets off with a force of 5.",
    "A rival ball rolls on, with 4 left.",
    "A rival ball glances off the jack, and they split 4.",
    "The jack comes to rest.",
    "A rival ball rolls on, with 1 left.",
    "A rival ball stops short of the rough.",
  ]
  expect summary(turn, scenes) == "The rival rolled a 5 into the jack."
}

fn captions(throw: Throw, lines: [Str]) -> List<Text> {
  film.scenes(Turn { side: :you, throw, before: pitch_of(lines) }).map(scene => caption(scene))
}

test "the commentary follows a lob through the air and the rough" {
  expect captions(Throw { ..straight(0, 4), delivery: :lob }, [".##"]) == [
    "Your ball sets off with a force of 4.",
    "Your ball is in the air, with 3 left.",
    "Your ball lands with 2 left.",
    "Your ball rolls on, with 1 left.",
    "Your ball comes to rest.",
  ]
  expect captions(straight(0, 5), [".#"])[1] == "Your ball drags through the rough, with 3 left."
}

test "the commentary tells a rebound from a ball that stops at the board" {
  expect captions(Throw { ..straight(0, 4), direction: :up }, [""])[1]
    == "Your ball rebounds from the board, with 3 left."
  expect captions(Throw { ..straight(3, 4), direction: :up }, [""]).last()
    == "Your ball stops at the board."
}

// The clipped ball rebounds into yours, which rolls down and only then spends its own half.
test "a ball isn't said to stop while its share of a glancing hit is still waiting" {
  throw = Throw { ..straight(1, 6), direction: :up }
  expect captions(throw, ["R"])[3..] == [
    "A rival ball strikes your ball, which inherits 2.",
    "Your ball rolls on, with 4 left.",
    "Your ball rolls on, with 3 left.",
    "Your ball rolls on, with 2 left.",
    "Your ball rolls on, with 1 left.",
    "Your ball comes to rest.",
  ]
  expect captions(throw, ["R", "", "", "#"])[5] == "Your ball turns from the rough, with 3 left."
}

// Checks what's said of each ball against what that ball goes on to do in the film.
fn expect_true_commentary(scenes: [Scene]) {
  for index, scene in scenes {
    if scene.is_hit() or scene.action is not :moved(_) { continue }
    later = scenes[index + 1..]
    until_hit = later[..later.find_where(next => hits_ball_of(next, scene)) else later.size]
    is_said_to_stop = caption(scene).contains("comes to rest") or caption(scene).contains("stops")
    expect is_said_to_stop == (scene.force == 0)
    if is_said_to_stop {
      expect not until_hit.any(next => mover(next) == mover(scene))
    } else {
      expect later.any(next => mover(next) == mover(scene))
    }

    // It rolls no farther than the force that it's shown to have, unless it's hit again.
    rolls = until_hit.count(next => mover(next) == mover(scene) and next.action is :moved(:rolled))
    expect rolls <= scene.force
  }
}

fn mover(scene: Scene) -> Size? { scene.pitch.ball_at(scene.square) }

fn hits_ball_of(scene: Scene, earlier: Scene) -> Bool {
  scene.hit.any(ball => scene.pitch.ball_at(ball.square) == mover(earlier))
}

test "a ball is said to stop just when it does, whatever it hits" (
  number: GroundNumber,
  balls: [(Side, Square); 11],
  strength: Strength,
) {
  var before = Pitch.new(Ground.new(number, 1))
  for (side, square) in balls {
    if before.is_free(square) { before.add(side, square) }
  }

  for start in grid.all_squares().filter(square => square.is_start() and before.is_free(square)) {
    for direction in Direction.all {
      throw = Throw { start, direction, strength, delivery: :roll }
      expect_true_commentary(film.scenes(Turn { side: :you, throw, before }))
    }
  }
}

test "the commentary says what each of two clipped balls gets" {
  expect captions(Throw { ..straight(0, 5), direction: :down }, [".R", "o"])[1]
    == "Your ball wedges between two balls, which get 2 each, and 1 is lost."
}

// A 9 pays 1 for each square that it rolls before the wedge, or 2 for a rough one.
test "a wedge's caption accounts for all of its force, from 9 down to 1" {
  (path, ending) = each(
    ("", "which get 4 each, and 1 is lost"),
    (".", "which get 4 each"),
    ("#", "which get 3 each, and 1 is lost"),
    ("#.", "which get 3 each"),
    ("##", "which get 2 each, and 1 is lost"),
    ("##.", "which get 2 each"),
    ("###", "which get 1 each, and 1 is lost"),
    ("###.", "which get 1 each"),
    ("####", "and its last 1 is lost"),
  )

  (side, name) = each((Side.you, "Your ball"), (Side.rival, "A rival ball"))
  var gravel = Ground.smooth(at(path.size, path.size + 1))
  for index, mark in path.bytes {
    if mark == '#' { gravel.roughen(at(index + 1, index + 1)) }
  }

  var before = Pitch.new(gravel)
  before.add(:rival, at(path.size + 1, path.size))
  scenes = film.scenes(Turn { side, throw: Throw { ..straight(0, 9), direction: :down }, before })
  expect caption(scenes[path.size + 1]) == "{name} wedges between two balls, {ending}."
}

test "a ball that's struck into a wedge loses its odd 1 too" {
  expect captions(Throw { ..straight(0, 5), direction: :down }, ["", ".oR", ".Y"])[2]
    == "The jack wedges between two balls, which get 2 each, and 1 is lost."
}

test "a summary says whether a ball was lobbed" {
  throw = Throw { ..straight(0, 4), delivery: :lob }
  turn = Turn { side: :rival, throw, before: pitch_of(["...R"]) }
  expect summary(turn, film.scenes(turn)) == "The rival lobbed a 4 into another of the rival's."
}

test opening {
  :you   => "You open this end."
  :rival => "The rival opens this end."
}

// Each side rolls its cards along one row, strongest first. The jack is at (7, 4).
fn finished_end(your_row: Int, rivals_row: Int) -> Contest {
  var contest = Contest.on(1, Ground.smooth(at(7, 4)), :regular)
  roll_the_rest(edit contest, (side, _) => if side is :you { your_row } else { rivals_row })
  contest
}

test "the result names the side that took the end" {
  expect result(finished_end(3, 8)) == "You take the end."
  expect result(finished_end(0, 5)) == "The rival takes the end."
  expect result(finished_end(0, 8)) == "Nobody scores in this end."
}

test standing {
  none                             => "The sides lie level."
  Lead { side: :you, points: 1 }   => "You hold 1 point."
  Lead { side: :rival, points: 2 } => "The rival holds 2 points."
}

test "a side's own ball is called another" {
  turn = Turn { side: :you, throw: straight(0, 8), before: pitch_of(["...Y"]) }
  expect summary(turn, film.scenes(turn)) == "You rolled an 8 into another of yours."
}

test "the news is who opens, and then the latest throw" {
  var end = End.new(Ground.smooth(at(7, 4)), :rival)
  expect news(end) == "The rival opens this end."
  end.play(:rival, straight(4, 5))
  expect news(end) == "The rival rolled a 5. The rival holds 1 point."
  end.play(:you, straight(4, 8))
  expect news(end) == "You rolled an 8 into a rival ball. The rival holds 1 point."
}

test "a hint says whether to roll or lob" {
  expect hint(straight(0, 4)) == "Hint: roll the 4."
  expect hint(Throw { ..straight(0, 8), delivery: :lob }) == "Hint: lob the 8."
}

test "the champion's choice is told with the points that it would leave" {
  lob = Throw { ..straight(0, 8), delivery: :lob }
  expect champions_choice(lob, Lead { side: :you, points: 1 })
    == "The champion would have lobbed an 8. You hold 1 point."
}
