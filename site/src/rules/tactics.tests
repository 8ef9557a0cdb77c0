import ./card { Card }
import ./game { Hands }
import ./samples { beginning, ending, middle }

// You have begun the first story, which hangs eight knots up, and it is Anansi's turn.
fn his_turn(yours: [Card], his: List<Card>) -> Game {
  Game([10, 20, 21], Hands { yours: [beginning(2)] + yours, his }).after(Move { card: 0, story: 0 })
}

test "in any mood, he lands a story when he can" {
  game = his_turn([middle(1)], [middle(2), ending(8)])
  for mood in Mood.all { expect best_move(game, mood.foresight)?.card == 1 }
}

test "unless he's sleepy, he doesn't lower a story onto your ending" {
  game = his_turn([ending(3)], [middle(1), middle(5)])
  expect best_move(game, Mood.sleepy.foresight)?.card == 1
  expect best_move(game, Mood.crafty.foresight)?.card == 0
}

test "he spoils your landing" {
  game = his_turn([ending(8)], [beginning(5), middle(1)])
  expect best_move(game, Mood.crafty.foresight) == Move { card: 1, story: 0 }
}

test "he sets a trap that your only card must spring" {
  game = his_turn([middle(2)], [middle(3), middle(1), ending(5)])
  expect best_move(game, Mood.crafty.foresight)?.card == 1
}

test "he doesn't waste a story for nothing" {
  game = his_turn([ending(5)], [middle(2), middle(7)])
  expect best_move(game, Mood.crafty.foresight)?.card == 0
}

test "a story is stranded once it's below the shortest ending" {
  game = his_turn([ending(5)], [middle(3), middle(4)])
  (level, below) = (game.after(Move { card: 0, story: 0 }), game.after(Move { card: 1, story: 0 }))
  expect not is_stranded(level, level.stories[0])
  expect is_stranded(below, below.stories[0])
}

test "he counts one card ahead, three, or past all twenty" {
  expect Mood.sleepy.foresight == 1 and Mood.crafty.foresight == 3
  expect Mood.legendary.foresight >= 20 and to_the_end >= 20
}
