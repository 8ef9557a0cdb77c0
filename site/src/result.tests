import random
import test_tabs { becomes_true, css, wait }
import ./rules/history { History }
import ./rules/samples { numbered, random_turns }
import ./rules/tactics { can_force_win }
import ./visits {
  address_of, lose, open_address, open_game, said, scores, take_turns, tallies, turn_for, win,
}

with test_tabs

test "when nobody can move, the unfinished story is hauled up and the most stories wins" {
  tab = open_game()
  win(tab)
  expect tab.texts(css(".result h2, .final")) == ["You win", "You 2, Anansi 0"]
  expect tallies(tab) == ["Yours!", "Hauled up", "Yours!"]
  expect (tab.attribute(css("#thread-1 .cord"), "style") else "").contains("--height: 17")
  expect said(tab).starts_with("Up goes the unfinished one. You have out-counted Anansi")
}

test "Anansi can win too, and a new deal starts afresh" {
  tab = open_game()
  lose(tab)
  expect tab.texts(css(".result h2, .final")) == ["Anansi wins", "You 1, Anansi 2"]
  expect tallies(tab) == ["Anansi's", "Yours!", "Anansi's"]
  expect said(tab).starts_with("All three told! I win")

  tab.click("Play a new deal")
  expect scores(tab) == ["0 stories kept", "0 stories kept"]
  expect tab.count(css(".phrase")) == 20 and tab.count(css(".told")) == 0
  expect tab.is_visible("You go first. Pick a green beginning from your hand.")
}

test "after a loss, you can go back to the card that lost it" {
  tab = open_game()
  lose(tab)

  // Instead, "panicked" would have left the center story at 3, which only you can land. His two
  // middles would then have had to leave the right one at 5 or 6, and you can land either.
  expect tab.has_text(css(".slip"), "“juggled coconuts”")
  tab.click("Try again from there")
  expect tallies(tab) == ["Anansi's", "4 knots to go", "13 knots to go"]
  tab.click("Hint")
  expect said(tab).ends_with("Whose side is she on?")
}

test "the result names the thread where you went wrong" {
  tab = open_address("/?deal=77&moves=1c1a0b3a3a4a1c3b1b1b0c1c")
  wait(30s)
  expect tab.texts(css(".final, .slip")) == [
    "You 0, Anansi 1",
    "You had a sure win until you played “A python with cold feet” on the right thread.",
  ]
}

test "in any game that isn't won, the result gives the whole move that let the win go" {
  set_time_limit(120s)
  tab = open_game()
  var sides = Set<Text>()
  for deal in 0..12 {
    var history = History(numbered(deal)), rng = random.new(deal)
    var last_sure_turn: (Text, Text) = ("", "")
    for (game, move) in random_turns(history.game, edit rng) {
      if game.turn == :you and can_force_win(game) { last_sure_turn = turn_for(game, move) }
      history.play(move)
    }

    if history.game.leader() == :you { continue }
    tab.visit(address_of(history.deal, moves: history.notation()))
    wait(30s)
    (phrase, side) = last_sure_turn
    expect tab.texts(css(".slip"))
      == ["You had a sure win until you played “{phrase}” on the {side.lower_ascii()} thread."]
    sides.add(side)
  }

  expect sides.size == 3
}

test "one story each is a tie, in a game where you have to miss a turn" {
  tab = open_game(deal: 4)
  take_turns(tab, [
    ("A frog with opinions", "Left"),
    ("Auntie Python", "Center"),
    ("married a drum", "Center"),
    ("panicked", "Left"),
  ])
  expect tab.count(css(".hand.you li")) == 6 and tab.count(css(".hand.anansi li")) == 5
  take_turns(tab, [("overslept", "Right"), ("said sorry and meant it", "Right")])
  expect tab.texts(css(".result h2, .final")) == ["A tie", "You 1, Anansi 1"]
  expect tallies(tab) == ["Anansi's", "Hauled up", "Yours!"]
  expect said(tab).ends_with("We are even, which is how friends should part.")
}

test "a key that was meant for Take back doesn't throw the game away" {
  tab = open_game()
  lose(tab)
  finished = tab.address()
  tab.reload()
  tab.focus("Take back")
  expect becomes_true(30s, () => tab.is_visible(css(".result")))
  tab.press("enter")
  expect finished.starts_with(tab.address())
}
