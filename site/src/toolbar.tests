import test_tabs { css, open_tab, wait }
import ./rules/history { History }
import ./rules/samples { numbered }
import ./rules/tactics { best_move }
import ./visits {
  follow_hints, open_address, open_game, put, said, scores, take_turn, take_turns, tallies, told,
  win,
}

with test_tabs

const untouched: List<Text> = ["13 knots to go", "17 knots to go", "15 knots to go"]

test "Take back returns one card of yours, whenever in the turn it's pressed" {
  tab = open_game()
  expect tab.is_disabled("Take back")
  take_turn(tab, "Auntie Python", "Right")
  put(tab, "lost a race against a rock", "Right")

  // These are during your count, his pondering, his count and your next turn.
  wait(each(1s, 3s, 5s, 30s))
  tab.click("Take back")
  wait(30s)
  expect tallies(tab) == ["13 knots to go", "17 knots to go", "9 knots to go"]
  expect tab.count(css(".phrase")) == 18
  tab.click("Take back")
  expect tallies(tab) == untouched and tab.is_disabled("Take back")
}

test "Take back reopens a finished game, and gives back the story" {
  tab = open_game()
  win(tab)
  tab.click("Take back")
  expect tallies(tab) == ["Yours!", "1 knot to go", "5 knots to go"]
  expect scores(tab) == ["1 story kept", "0 stories kept"]
}

test "a new deal asks first, and then nothing of the old game plays on" {
  tab = open_game()
  take_turn(tab, "Auntie Python", "Right")
  tab.click("New deal")
  tab.click("Keep playing")
  expect told(tab, 2) == "Auntie Python fell into the fufu,"
  put(tab, "panicked", "Right")
  tab.click("New deal")
  tab.click("Deal again")
  wait(30s)
  expect tab.count(css(".phrase")) == 20 and tab.count(css(".told")) == 0
  expect not tab.address().starts_with("/?deal=2&")
}

test "a reload in the middle of Anansi's turn loses nothing" {
  tab = open_game()
  put(tab, "Auntie Python", "Right")
  wait(2s)
  tab.reload()
  wait(30s)
  expect told(tab, 2) == "Auntie Python fell into the fufu,"
  expect tab.address() == "/?deal=2&moves=0c2c"
}

test "a mangled address still gives a game" {
  tab = open_tab(each("/", "/?deal=-1", "/?deal=soup&moves=0a", "/?deal=2&moves=9z"))
  expect tab.count(css(".phrase")) == 20
}

test "his mood changes how he plays, and is remembered" {
  tab = open_game()
  tab.type("Anansi's mood", "Sleepy Anansi")
  tab.reload()
  take_turn(tab, "Auntie Python", "Right")
  expect told(tab, 2) == "Auntie Python climbed the tallest palm for no good reason,"
}

test "he counts as far ahead as his mood says" {
  var replies = Set<Text>()
  for (mood, cards_ahead) in [("Sleepy", 1), ("Crafty", 3), ("Legendary", 20)] {
    var expected = History.replay(numbered(23), "0a")
    expected.play(best_move(expected.game, cards_ahead) else panic("he has a beginning"))
    replies.add(expected.notation())

    tab = open_game()
    tab.type("Anansi's mood", "{mood} Anansi")
    tab.visit("/?deal=23&moves=0a")
    wait(30s)
    expect tab.address() == "/?deal=23&moves={expected.notation()}"
  }

  expect replies.size == 3
}

test "Aso counts to the end, whatever his mood" {
  game = numbered(23).game()
  best = best_move(game, 20) else panic("you have a beginning")
  expect best_move(game, 1)?.card != best.card and best_move(game, 3)?.card != best.card

  tab = open_game(deal: 23)
  tab.type("Anansi's mood", each("Sleepy Anansi", "Crafty Anansi"))
  tab.click("Hint")
  expect tab.texts(css("[aria-pressed=true] .phrase")) == [game.hands.yours[best.card].phrase()]
}

test "doing as Aso says beats even the legendary Anansi" {
  set_time_limit(120s)
  tab = open_game(deal: each(2, 3, 4))
  tab.type("Anansi's mood", "Legendary Anansi")
  follow_hints(tab)
  expect tab.texts(css(".result h2")) == ["You win"] and tab.count(css(".slip")) == 0
}

test "a hint doesn't promise a win that has gone" {
  tab = open_game()
  take_turns(tab, [
    ("An impatient tortoise", "Left"),
    ("lost a race against a rock", "Left"),
    ("Auntie Python", "Right"),
  ])
  tab.click("Hint")
  expect said(tab).ends_with("But you'll only win if I slip.")
}

fn hint_at(address: Str) -> Text {
  tab = open_address(address)
  tab.click("Hint")
  said(tab)
}

test "a hint says whether you can still win, or tie, or neither" {
  set_time_limit(120s)
  tip = "My wife Aso would put “ironed the river” on the center thread."
  expect hint_at("/?deal=1003&moves=0a1b4a8a") == "{tip} But you'll only win if I slip."
  expect hint_at("/?deal=1003&moves=0a1b4a8a1b3b")
    == "{tip} You can't win now, but you can hold me to a tie."

  lost = "You can't win now, but you may take a card back."
  expect hint_at("/?deal=1021&moves=1a5a4a0b2b6b1a0c")
    == "My wife Aso would put “taught the mosquitoes opera” on the right thread. {lost}"
  expect hint_at("/?deal=5&moves=0a4a0b7a0b7b0c").ends_with("thread. {lost}")
}

test "a hint says when Aso's card gives up a win that was still possible" {
  expect hint_at("/?deal=86&moves=1a1c4c1a2c7a")
    == "My wife Aso would put “tickled the thunder” on the right thread. That's safest, but it gives up the win."
}

test "Aso keeps a win possible when that's just as safe, and only then" {
  set_time_limit(120s)
  hope = "But you'll only win if I slip."
  expect hint_at("/?deal=v2.205.end&moves=1a1b2a8a0c1c")
    == "My wife Aso would put “hiccuped” on the right thread. {hope}"
  expect hint_at("/?deal=v2.256.end&moves=0c5c1c6c0a0b")
    == "My wife Aso would put “gave a very long speech about soup” on the center thread. {hope}"
  expect hint_at("/?deal=v2.204.end&moves=0a5a0b7a0b1c1b2c")
    == "My wife Aso would put “misplaced the sea” on the right thread. That's safest, but it gives up the win."
}

test "where several of the safest moves keep a win possible, Aso hands you her pick of them" {
  address = "/?deal=v2.172.end&moves=0a5a0b1c0c2c"
  tab = open_address(address)
  tab.click("Hint")
  expect said(tab)
    == "My wife Aso would put “insulted a mountain” on the left thread. But you'll only win if I slip."
  expect tab.texts(css("[aria-pressed=true] .phrase")) == ["insulted a mountain"]
  expect tallies(tab) == ["9 − 3 = 6", "12 − 3 = 9", "6 − 3 = 3"] and tab.address() == address
}

test "the rules open over the game, and keys pressed there don't play a card" {
  tab = open_game()
  tab.click("Auntie Python")
  tab.click("Rules")
  expect tab.is_visible("You must play if you can.")
  tab.press("1")
  tab.click("Close")
  wait(30s)
  expect not tab.is_visible("You must play if you can.") and tab.count(css(".phrase")) == 20
}

test "the choice of silence is remembered, and the game plays on with sound" {
  set_time_limit(120s)
  tab = open_tab("/?deal=2")
  tab.click("Turn sound off")
  tab.reload()
  tab.click("Turn sound on")
  expect tab.is_visible("Turn sound off")
  take_turns(tab, [("An impatient tortoise", "Left"), ("lost a race against a rock", "Left")])
  expect tallies(tab)[0] == "Anansi's"
}
