import random

test "any game can be written down and replayed" {
  seed = u32(each(0..6))
  var rng = random.new(seed)
  var history = History(seed)
  while rng.choice(history.game.moves()) is some(move) { history.play(move) }
  expect History.replay(seed, history.notation()) == history
}

test "a notation is followed up to its first fault" {
  for fault in ["0", "9a", "0d", "0c", "é", "zz0a"] {
    expect History.replay(2, "0c2c" + fault).notation() == "0c2c"
  }
}

test "taking back returns your last card, and his reply if he has made one" {
  var history = History.replay(2, "0c2c4c")
  history.take_back()
  expect history == History.replay(2, "0c2c")
  history.take_back()
  expect history == History(2)
  history.take_back()
  expect history == History(2)
}
