// The buttons along the ground. Hint, Storybook and My phrases have test files of their own.
import test_tabs { css, open_tab, wait }
import ./rules/history { History }
import ./rules/samples { numbered }
import ./rules/tactics { best_move }
import ./visits { open_game, put, scores, take_turn, take_turns, tallies, told, win }

with test_tabs

const opening_tallies: List<Text> = ["13 knots to go", "17 knots to go", "15 knots to go"]

test "Take back returns one card of yours, whenever in the turn it's pressed" {
  tab = open_game()
  expect tab.is_disabled("Take back")
  take_turn(tab, "Auntie Python", "Right")
  put(tab, "lost a race against a rock", "Right")

  // These are during your count, his pondering, his count and your next turn.
  wait(each(1s, 3s, 5s, 30s))
  tab.click("Take back")
  wait(30s)
  expect tallies(tab) == ["13 knots to go", "17 knots to go", "9 knots to go"]
  expect tab.count(css(".phrase")) == 18
  tab.click("Take back")
  expect tallies(tab) == opening_tallies and tab.is_disabled("Take back")
}

test "Take back reopens a finished game, and gives back the story" {
  tab = open_game()
  win(tab)
  tab.click("Take back")
  expect tallies(tab) == ["Yours!", "1 knot to go", "5 knots to go"]
  expect scores(tab) == ["1 story kept", "0 stories kept"]
}

test "a new deal asks first, and then nothing of the old game plays on" {
  tab = open_game()
  take_turn(tab, "Auntie Python", "Right")
  tab.click("New deal")
  tab.click("Keep playing")
  expect told(tab, 2) == "Auntie Python fell into the fufu,"
  put(tab, "panicked", "Right")
  tab.click("New deal")
  tab.click("Deal again")
  wait(30s)
  expect tab.count(css(".phrase")) == 20 and tab.count(css(".told")) == 0
  expect not tab.address().starts_with("/?deal=2&")
}

test "his mood changes how he plays, and is remembered" {
  tab = open_game()
  tab.type("Anansi's mood", "Sleepy Anansi")
  tab.reload()
  take_turn(tab, "Auntie Python", "Right")
  expect told(tab, 2) == "Auntie Python climbed the tallest palm for no good reason,"
}

test "he counts as far ahead as his mood says" {
  var replies = Set<Text>()
  for (mood, cards_ahead) in [("Sleepy", 1), ("Crafty", 3), ("Legendary", 20)] {
    var expected = History.replay(numbered(23), "0a")
    expected.play(best_move(expected.game, cards_ahead) else panic("he has a beginning"))
    replies.add(expected.notation())

    tab = open_game()
    tab.type("Anansi's mood", "{mood} Anansi")
    tab.visit("/?deal=23&moves=0a")
    wait(30s)
    expect tab.address() == "/?deal=23&moves={expected.notation()}"
  }

  expect replies.size == 3
}

test "the rules open over the game, and keys pressed there don't play a card" {
  tab = open_game()
  tab.click("Auntie Python")
  tab.click("Rules")
  expect tab.is_visible("You must play if you can.")
  tab.press("1")
  tab.click("Close")
  wait(30s)
  expect not tab.is_visible("You must play if you can.") and tab.count(css(".phrase")) == 20
}

test "the choice of silence is remembered, and the game plays on with sound" {
  set_time_limit(120s)
  tab = open_tab("/?deal=2")
  tab.click("Turn sound off")
  tab.reload()
  tab.click("Turn sound on")
  expect tab.is_visible("Turn sound off")
  take_turns(tab, [("An impatient tortoise", "Left"), ("lost a race against a rock", "Left")])
  expect tallies(tab)[0] == "Anansi's"
}
