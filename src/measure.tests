import ./sketch { pitch_of }

test "nobody leads on an empty pitch, and any ball beats no ball" {
  expect lead(pitch_of(["o"])) is none
  expect lead(pitch_of(["o..........R"])) == Lead { side: :rival, points: 1 }
}

test "distance is measured as the crow flies, and not in steps" {
  // Both are two steps away, but 4 is less than 5.
  expect lead(pitch_of(["o.R", "", ".Y"])) == Lead { side: :rival, points: 1 }

  // Two across and two down is 8, which beats three in a line.
  expect lead(pitch_of(["o..R", "", "..Y"])) == Lead { side: :you, points: 1 }

  // Three across and four down is exactly five in a line.
  expect lead(pitch_of(["o....R", "", "", "", "...Y"])) is none
}

test "each ball that beats the other side's best scores, and one that equals it doesn't" {
  expect lead(pitch_of(["R..oYYYY", "...Y"])) == Lead { side: :you, points: 3 }
}

test "if the nearest balls tie, the next decide, for one point" {
  expect lead(pitch_of(["Y.YoRR", "...."])) == Lead { side: :rival, points: 1 }
  expect lead(pitch_of([".Y", "YoR", ".Y"])) == Lead { side: :you, points: 1 }
  expect lead(pitch_of(["Y.YoR"])) == Lead { side: :you, points: 1 }
  expect lead(pitch_of(["Y.YoR.R"])) is none
}
