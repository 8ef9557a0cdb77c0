import ./rules/chances { Chances }
import ./rules/game { Hands }
import ./rules/samples { beginning, ending, middle }

const first = Move { card: 0, story: 0 }

// What he says when he plays his first card on a story that hangs eight knots up.
fn his_remark(yours: [Card], his: List<Card>) -> Text {
  game = Game([10, 20, 21], Hands { yours: [beginning(2)] + yours, his }).after(first)
  about_move(game, :anansi, first).text
}

test "he tells the truth about what his card did" {
  expect his_remark([middle(1), ending(5)], [middle(3)])
    == "8 take away 3 is 5. Please don't look at your endings."
  expect his_remark([middle(1), ending(8)], [middle(3)])
    == "8 take away 3 is 5. So sorry. It needed one more detail."
  expect his_remark([middle(1)], [middle(3), ending(5)])
    == "8 take away 3 is 5. A number I happen to be fond of."
  expect his_remark([middle(1), ending(3)], [middle(6)])
    == "8 take away 6 is 2. Now nobody can end it. I do run on."
}

test "he says who has to miss a turn" {
  expect his_remark([ending(3)], [middle(1), middle(1)])
    .ends_with("You can't move, so I'll go again.")
  game = Game([10, 20, 21], Hands { yours: [beginning(2), middle(1)], his: [ending(3)] })
  expect about_move(game, :you, first).text.ends_with("I can't move, so go again.")
}

test "he admits it when you spoil his landing" {
  game =
    Game([10, 20, 21], Hands { yours: [middle(1)], his: [beginning(2), ending(8)] }).after(first)
  expect about_move(game, :you, first).text
    == "8 take away 1 is 7. My lovely landing! Well spoiled."
}

// A finished game in which you each kept this many stories.
fn ended(yours: Int, his: Int) -> Game {
  hands = Hands {
    yours: List.filled(3, beginning(1)) + List.filled_by(yours, i => ending(3 + i)),
    his: List.filled_by(his, i => ending(5 - i)),
  }

  var game = Game([4, 5, 6], hands)
  while game.moves().first() is some(move) { game.play(move) }
  game
}

fn last_words(yours: Int, his: Int) -> Text { farewell(ended(yours, his)).text }

// These are all the scores that there are.
test last_words {
  3, 0 => "All three told! You have out-counted Anansi, and I bow with all eight knees."
  2, 1 => "All three told! You have out-counted Anansi, and I bow with all eight knees."
  1, 2 => "All three told! I win, but then I have more legs to count on."
  0, 3 => "All three told! I win, but then I have more legs to count on."
  2, 0 => "Up goes the unfinished one. You have out-counted Anansi, and I bow with all eight knees."
  1, 1 => "Up goes the unfinished one. We are even, which is how friends should part."
  0, 2 => "Up goes the unfinished one. I win, but then I have more legs to count on."
  1, 0 => "Up go the unfinished ones. You have out-counted Anansi, and I bow with all eight knees."
  0, 1 => "Up go the unfinished ones. I win, but then I have more legs to count on."
  0, 0 => "Up go the unfinished ones. We are even, which is how friends should part."
}

// What he says when you play your first card on a story that hangs eight knots up.
fn your_remark(yours: List<Card>, his: [Card]) -> Text {
  game = Game([10, 20, 21], Hands { yours, his: [beginning(2)] + his }).after(first)
  about_move(game, :you, first).text
}

test "he tells the truth about what your card did" {
  expect your_remark([middle(3)], [ending(5)]) == "8 take away 3 is 5. For me? You shouldn't have."
  expect your_remark([middle(3), ending(5)], [ending(5)])
    == "8 take away 3 is 5. Why, I have an ending just that long."
  expect your_remark([middle(3), ending(5)], [middle(1)])
    == "8 take away 3 is 5. I see that ending of yours."
  expect your_remark([middle(6)], [middle(1), ending(3)])
    == "8 take away 6 is 2. Too low for any ending, poor thing."
  expect your_remark([middle(4)], [middle(1), ending(3)])
    == "8 take away 4 is 4. I hadn't heard that part."
}

test "he greets a stranger" {
  game = Game([10, 20, 21], Hands { yours: [beginning(2)], his: [middle(1), ending(3)] })
  expect about_move(game, :you, first).text
    == "10 take away 2 is 8. A stranger! And I thought I knew everybody."
}

test "he gives a landing to whoever made it" {
  expect your_remark([ending(8), middle(1)], [])
    == "8 take away 8 is 0. Exactly! That one is yours."
  expect his_remark([], [ending(8), middle(1)])
    == "8 take away 8 is 0. Mine! I couldn't have told it without you."
}

test "he says that a kept story is over, and that only an ending may land" {
  game = ended(1, 0)
  expect about_misfit(:already_kept, middle(3), game.stories[0]).text
    == "That story is over, my friend."
  expect about_misfit(:needs_ending, middle(4), game.stories[1]).text
    == "4 words, and 4 knots to go. Very neat, but only an ending may touch the ground."
}

// What he says of your chances, after he has named Aso's move.
fn outlook(chances: Chances, gives_up_win: Bool) -> Text? {
  game = Game([10, 20, 21], Hands { yours: [beginning(2)], his: [] })
  advice(game, Hint { move: first, chances, gives_up_win }).text
    .strip_prefix("My wife Aso would put “blah blah” on the left thread. ")
}

test outlook {
  :sure_win, false     => "Whose side is she on?"
  :possible_win, true  => "That's safest, but it gives up the win."
  :possible_win, false => "But you'll only win if I slip."
  :sure_tie, false     => "You can't win now, but you can hold me to a tie."
  :neither, false      => "You can't win now, but you may take a card back."
}
