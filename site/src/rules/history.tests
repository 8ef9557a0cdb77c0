import random
import ./samples { numbered, played_out }

test "any game can be written down and replayed" {
  seed = each(0..6)
  var rng = random.new(seed)
  history = played_out(History(numbered(seed)), edit rng)
  expect History.replay(numbered(seed), history.notation()) == history
}

test "a notation is followed up to its first fault" {
  for fault in ["0", "9a", "0d", "0c", "é", "zz0a"] {
    expect History.replay(numbered(2), "0c2c" + fault).notation() == "0c2c"
  }
}

test "whatever is added to a notation, the game that it opens is the start of it" (rest: Text) {
  kept = History.replay(numbered(2), "0c2c" + rest).notation()
  expect kept.starts_with("0c2c") and ("0c2c" + rest).starts_with(kept)
}

test "taking back returns your last card, and his reply if he has made one" {
  var history = History.replay(numbered(2), "0c2c4c")
  history.take_back()
  expect history == History.replay(numbered(2), "0c2c")
  history.take_back()
  expect history == History(numbered(2))
  history.take_back()
  expect history == History(numbered(2))
}

test "however a game is thrown away, there's a turn of yours to win it from" {
  seed = each(0..12)
  var rng = random.new(seed)
  var history = played_out(History(numbered(seed)), edit rng)
  expect (history.slipped_move() is none) == (history.game.leader() == :you)
  if history.game.leader() != :you {
    history.return_to_slip()
    expect history.game.turn == :you and can_force_win(history.game)
  }
}
