import test_tabs { becomes_true, css, wait }
import ./visits { open_game, put, scores, take_turn, tallies }

with test_tabs

test "landing a story writes it out, and Anansi waits until you have read it" {
  tab = open_game()
  take_turn(tab, "An impatient tortoise", "Left")
  take_turn(tab, "lost a race against a rock", "Center")
  take_turn(tab, "panicked", "Center")
  take_turn(tab, "shrugged and sprouted", "Left")
  expect tab.is_visible(css("dialog h2", text: "You keep this story!"))
  expect tab.texts(css("#tale"))
    == ["An impatient tortoise counted every star except the small ones, shrugged and sprouted."]
  expect tab.texts(css(".sum")) == ["3 + 7 + 3 words = 13 knots"]

  tab.click("Keep it")
  expect scores(tab) == ["1 story kept", "0 stories kept"]
  expect tallies(tab) == ["Yours!", "3 knots to go", "15 knots to go"]
  wait(30s)
  expect tallies(tab) == ["Yours!", "3 knots to go", "13 knots to go"]
}

test "Anansi keeps a story that you lower onto his ending" {
  tab = open_game()
  take_turn(tab, "An impatient tortoise", "Left")
  take_turn(tab, "lost a race against a rock", "Left")
  expect tab.is_visible(css("dialog h2", text: "Anansi keeps this story"))
  expect tab.texts(css("#tale"))
    == ["An impatient tortoise lost a race against a rock, yawned and became king."]
  tab.press("escape")
  expect scores(tab) == ["0 stories kept", "1 story kept"]
  expect tallies(tab)[0] == "Anansi's"
  expect tab.is_visible("Your turn. Pick a card from your hand.")
}

test "a key that was meant for your next card doesn't close his tale" {
  tab = open_game()
  take_turn(tab, "An impatient tortoise", "Left")
  put(tab, "lost a race against a rock", "Left")
  tab.focus("panicked")
  expect becomes_true(30s, () => tab.is_visible(css("#tale")))
  tab.press(each("enter", "space"))
  expect tab.is_visible(css("#tale"))
  tab.press("tab")
  tab.press("enter")
  expect not tab.is_visible(css("#tale")) and tab.is_focused("panicked")
}
