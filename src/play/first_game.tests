// The first game that README.md shows, step by step.
import ./keys { enter }
import ./player { Player }
import ./reading { fields, footer }

test "the first game runs as README.md shows it" {
  set_time_limit(120s)
  var player = Player.new()
  expect player.screen().contains("▸ Regular") and player.screen().contains("Ground 1")
  expect footer(player.press(enter))[0] == "You open this end."
  expect footer(player.press("h"))[..2] == ["Hint: roll the 4.", "Your ball stops at distance² 2."]
  _ = player.press(enter)
  expect footer(player.watch())[0]
    == "The rival lobbed a 6 into two balls. The rival holds 1 point."

  first = player.play_end(:by_hints, :watching)
  expect footer(first)[1] == "You take the end." and fields(first, "score") == ["2", "0"]
  _ = player.press("n")
  second = player.play_end(:by_hints, :watching)
  expect footer(second)[1] == "You take the end." and fields(second, "score") == ["5", "0"]
  _ = player.press("n")
  third = player.play_end(:by_hints, :watching)
  expect footer(third)[1] == "That throw decided it. You win the match, 8 to 0!"

  _ = player.press("q")
  expect player.session.has_quit()
}
