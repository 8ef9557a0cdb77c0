import random
import ./game { Hands }
import ./samples { beginning, ending, middle, random_turns, small_hand }

// Tries every move of the real game, with no pruning, packing or memory.
fn plain_lead(game: Game, player: Player, turns: Int) -> Int {
  so_far = game.score(player) - game.score(player.other())
  if turns == 0 { return so_far }
  leads = game.moves().map(move => plain_lead(game.after(move), player, turns - 1))
  (if game.turn == player { leads.max() } else { leads.min() }) else so_far
}

test "the quick search agrees with trying every move" {
  var rng = random.new(each(0..150))
  game = Game([6, 7, 9], Hands { yours: small_hand(edit rng), his: small_hand(edit rng) })
  for turns in [1, 2, 3, 4, to_the_end] {
    expect lead(game, :you, turns) == plain_lead(game, :you, turns)
  }

  for (before, move) in random_turns(game, edit rng) {
    later = before.after(move)
    expect lead(later, :anansi, to_the_end) == plain_lead(later, :anansi, to_the_end)
  }
}

test "a landing is only seen by counting far enough" {
  game = Game([9, 20, 21], Hands { yours: [beginning(2), ending(3)], his: [middle(4)] })
  expect lead(game, :you, 2) == 0
  expect lead(game, :you, 3) == 1
  expect lead(game, :anansi, 3) == -1
}
