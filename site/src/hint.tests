// What the Hint button does. Aso's choices are checked against every move in rules/chances.tests.
import test_tabs { css }
import ./rules/samples { numbered }
import ./rules/tactics { best_move }
import ./visits { follow_hints, open_address, open_game, said, take_turns, tallies }

with test_tabs

test "Aso counts to the end, whatever his mood" {
  game = numbered(23).game()
  best = best_move(game, 20) else panic("you have a beginning")
  expect best_move(game, 1)?.card != best.card and best_move(game, 3)?.card != best.card

  tab = open_game(deal: 23)
  tab.type("Anansi's mood", each("Sleepy Anansi", "Crafty Anansi"))
  tab.click("Hint")
  expect tab.texts(css("[aria-pressed=true] .phrase")) == [game.hands.yours[best.card].phrase()]
}

test "doing as Aso says beats even the legendary Anansi" {
  set_time_limit(120s)
  tab = open_game(deal: each(2, 3, 4))
  tab.type("Anansi's mood", "Legendary Anansi")
  follow_hints(tab)
  expect tab.texts(css(".result h2")) == ["You win"] and tab.count(css(".slip")) == 0
}

test "a hint doesn't promise a win that has gone" {
  tab = open_game()
  take_turns(tab, [
    ("An impatient tortoise", "Left"),
    ("lost a race against a rock", "Left"),
    ("Auntie Python", "Right"),
  ])
  tab.click("Hint")
  expect said(tab).ends_with("But you'll only win if I slip.")
}

fn hint_at(address: Str) -> Text {
  tab = open_address(address)
  tab.click("Hint")
  said(tab)
}

test "a hint says whether you can still win, or tie, or neither" {
  set_time_limit(120s)
  tip = "My wife Aso would put “ironed the river” on the center thread."
  expect hint_at("/?deal=1003&moves=0a1b4a8a") == "{tip} But you'll only win if I slip."
  expect hint_at("/?deal=1003&moves=0a1b4a8a1b3b")
    == "{tip} You can't win now, but you can hold me to a tie."

  lost = "You can't win now, but you may take a card back."
  expect hint_at("/?deal=1021&moves=1a5a4a0b2b6b1a0c")
    == "My wife Aso would put “taught the mosquitoes opera” on the right thread. {lost}"
  expect hint_at("/?deal=5&moves=0a4a0b7a0b7b0c").ends_with("thread. {lost}")
}

test "a hint says when Aso's card gives up a win that was still possible" {
  expect hint_at("/?deal=86&moves=1a1c4c1a2c7a")
    == "My wife Aso would put “tickled the thunder” on the right thread. That's safest, but it gives up the win."
}

test "Aso keeps a win possible when that's just as safe, and only then" {
  set_time_limit(120s)
  hope = "But you'll only win if I slip."
  expect hint_at("/?deal=v2.205.end&moves=1a1b2a8a0c1c")
    == "My wife Aso would put “hiccuped” on the right thread. {hope}"
  expect hint_at("/?deal=v2.256.end&moves=0c5c1c6c0a0b")
    == "My wife Aso would put “gave a very long speech about soup” on the center thread. {hope}"
  expect hint_at("/?deal=v2.204.end&moves=0a5a0b7a0b1c1b2c")
    == "My wife Aso would put “misplaced the sea” on the right thread. That's safest, but it gives up the win."
}

test "where several of the safest moves keep a win possible, Aso hands you her pick of them" {
  address = "/?deal=v2.172.end&moves=0a5a0b1c0c2c"
  tab = open_address(address)
  tab.click("Hint")
  expect said(tab)
    == "My wife Aso would put “insulted a mountain” on the left thread. But you'll only win if I slip."
  expect tab.texts(css("[aria-pressed=true] .phrase")) == ["insulted a mountain"]
  expect tallies(tab) == ["9 − 3 = 6", "12 − 3 = 9", "6 − 3 = 3"] and tab.address() == address
}
