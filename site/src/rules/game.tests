import ./samples { beginning, ending, middle }

// Plays the first card in the mover's hand on each of these stories in turn.
fn play_first_cards(edit game: Game, stories: [Size]) {
  for story in stories { game.play(Move { card: 0, story }) }
}

test "you go first, and then the turns alternate" {
  var game = Game([9, 10, 11], Hands { yours: [beginning(2), middle(1)], his: [middle(3)] })
  expect game.turn == :you
  play_first_cards(edit game, [1])
  expect game.turn == :anansi
  expect game.moves() == [Move { card: 0, story: 1 }]
  play_first_cards(edit game, [1])
  expect game.turn == :you
  expect game.stories.map(story => story.height) == [9, 5, 11]
}

test "a player who can't move is passed over, and comes back in when they can" {
  var game = Game([9, 10, 11], Hands { yours: [beginning(2), middle(4)], his: [ending(3)] })
  play_first_cards(edit game, [0])
  expect game.turn == :you
  play_first_cards(edit game, [0])
  expect game.turn == :anansi
  play_first_cards(edit game, [0])
  expect game.turn is none and game.leader() == :anansi
}

test "the game ends with cards in hand if none fits, and unfinished stories count for nobody" {
  var game = Game([9, 10, 11], Hands { yours: [beginning(2), ending(6)], his: [middle(8)] })
  play_first_cards(edit game, [0])
  expect game.turn is none and game.moves().is_empty()
  expect game.score(:you) == 0 and game.score(:anansi) == 0 and game.leader() is none
}

test "two stories beat one" {
  yours: List<Card> = [beginning(2), ending(3), ending(4)]
  his: List<Card> = [beginning(2), beginning(2), ending(5)]
  var game = Game([5, 6, 7], Hands { yours, his })
  play_first_cards(edit game, [0, 1, 0, 2, 1, 2])
  expect game.score(:you) == 2 and game.score(:anansi) == 1 and game.leader() == :you
}

test "a card or a story that isn't there is no move" {
  game = Game([5, 6, 7], Hands { yours: [beginning(2)], his: [] })
  expect not game.allows(Move { card: 1, story: 0 })
  expect not game.allows(Move { card: 0, story: 3 })
}
