import ./sketch { pitch_of, straight }
import ./throw { Throw }

test "the commentary follows the force from ball to ball" {
  throw = Throw { ..straight(0, 5), direction: :down }
  turn = Turn { side: :rival, throw, before: pitch_of(["", "..o#Y", "", ".#"]) }
  scenes = film.scenes(turn)
  expect scenes.map(scene => caption(scene)) == [
    "A rival ball sets off with a force of 5.",
    "A rival ball rolls on, with 4 left.",
    "A rival ball glances off the jack, and they split 4.",
    "The jack comes to rest.",
    "A rival ball rolls on, with 1 left.",
    "A rival ball stops short of the rough.",
  ]
  expect summary(turn, scenes) == "The rival rolled a 5 into the jack."
}

test standing {
  none                             => "The sides lie level."
  Lead { side: :you, points: 1 }   => "You hold 1 point."
  Lead { side: :rival, points: 2 } => "The rival holds 2 points."
}

test "a side's own ball is called another" {
  turn = Turn { side: :you, throw: straight(0, 8), before: pitch_of(["...Y"]) }
  expect summary(turn, film.scenes(turn)) == "You rolled an 8 into another of yours."
}
