import ./sketch { at, pitch_of, straight }
import ./throw { Throw }

test "a film shows each square that a ball crosses, and the force that's left there" {
  turn = Turn { side: :you, throw: straight(0, 5), before: pitch_of([".#.o"]) }
  expect scenes(turn).map(scene => (scene.action, scene.square.column, scene.force)) == [
    (:released, 0, 5),
    (:moved(:rolled), 1, 3),
    (:moved(:rolled), 2, 2),
    (:moved(:struck(0)), 2, 2),
    (:moved(:rolled), 4, 1),
    (:moved(:rolled), 5, 0),
  ]
}

test "a lobbed ball isn't on the pitch until it lands" {
  throw = Throw { ..straight(0, 4), delivery: :lob }
  film = scenes(Turn { side: :rival, throw, before: pitch_of([".o"]) })
  expect film.map(scene => scene.pitch.balls.size) == [1, 1, 2, 2, 2]
  expect film[1].action == :flew and film[1].square == at(1, 0) and film[2].action == :landed
}

test "a wedge names both of the balls that it clips, and each then moves in turn" {
  throw = Throw { ..straight(0, 4), direction: :down }
  film = scenes(Turn { side: :you, throw, before: pitch_of([".R", "o"]) })
  expect film[1].hit
    == [Ball { kind: :steel(:rival), square: at(1, 0) }, Ball { kind: :jack, square: at(0, 1) }]
  expect film[2..].map(scene => (scene.square, scene.force))
    == [(at(2, 0), 1), (at(3, 0), 0), (at(0, 2), 1), (at(0, 3), 0)]
}
