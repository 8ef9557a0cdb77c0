import random
import test_tabs { BrowserTab, css, wait }
import ./visits { game_in, open_game, tallies }

with test_tabs

test "a turn can be played from the keyboard" {
  tab = open_game()
  tab.press_in("An impatient tortoise", "enter")
  tab.press("escape")
  tab.press("1")
  tab.press_in("Auntie Python", "enter")
  tab.press("3")
  wait(30s)
  expect tallies(tab) == ["13 knots to go", "17 knots to go", "9 knots to go"]
  expect tab.is_focused(css(".hand.you"))
}

// Waits for the game, and then presses keys without having chosen anything to press.
fn expect_stray_keys_to_do_nothing(tab: BrowserTab) {
  wait(60s)
  before = tab.screen()
  for key in ["enter", "space"] {
    tab.press(key)
    expect tab.screen() == before
  }
}

test "in a whole game by keyboard, nothing that appears by itself is pressed by a stray key" {
  set_time_limit(120s)
  var rng = random.new(each(0..4))
  tab = open_game(deal: rng.below(100_000))
  while not tab.is_visible(css(".result")) {
    if tab.is_visible(css("#tale")) {
      tab.press("escape")
    } else {
      game = game_in(tab)
      move = rng.choice(game.moves()) else panic("it's your turn")
      tab.press_in(game.hands.yours[move.card].phrase(), "enter")
      tab.press("{move.story + 1}")
    }

    expect_stray_keys_to_do_nothing(tab)
  }

  tab.press("tab")
  expect tab.is_focused(css(".result button:first-of-type"))
}
