import test_tabs { css, wait }
import ./visits { open_game, take_turn, tallies, told }

with test_tabs

test "a turn can be played from the keyboard" {
  tab = open_game()
  tab.press_in("An impatient tortoise", "enter")
  tab.press("escape")
  tab.press("1")
  tab.press_in("Auntie Python", "enter")
  tab.press("3")
  wait(30s)
  expect tallies(tab) == ["13 knots to go", "17 knots to go", "9 knots to go"]
  expect tab.is_focused(css(".hand.you"))
}

test "a card can be dragged to a thread, even if it was picked up already" {
  tab = open_game()
  tab.click(each("Auntie Python", "panicked"))
  tab.drag("Auntie Python", "Right story")
  wait(30s)
  expect told(tab, 2) == "Auntie Python fell into the fufu,"
}

test "a card that's dropped anywhere else isn't played" {
  tab = open_game()
  tab.drag("Auntie Python", css("h1"))
  wait(30s)
  expect tab.count(css(".phrase")) == 20
}
