import random
import ./rules/chances { asos_hint }
import ./rules/game { Hands }
import ./rules/samples { beginning, ending, middle, small_hand }
import ./rules/tactics { best_move }

const first = Move { card: 0, story: 0 }

// What he says when he plays his first card on a story that hangs eight knots up.
fn his_remark(yours: [Card], his: List<Card>) -> Text {
  game = Game([10, 20, 21], Hands { yours: [beginning(2)] + yours, his }).after(first)
  about_move(game, :anansi, first).text
}

test "he tells the truth about what his card did" {
  expect his_remark([middle(1), ending(5)], [middle(3)])
    == "8 take away 3 is 5. Please don't look at your endings."
  expect his_remark([middle(1), ending(8)], [middle(3)])
    == "8 take away 3 is 5. So sorry. It needed one more detail."
  expect his_remark([middle(1)], [middle(3), ending(5)])
    == "8 take away 3 is 5. A number I happen to be fond of."
  expect his_remark([middle(1), ending(3)], [middle(6)])
    == "8 take away 6 is 2. Now nobody can end it. I do run on."
}

test "he says who has to miss a turn" {
  expect his_remark([ending(3)], [middle(1), middle(1)])
    .ends_with("You can't move, so I'll go again.")
  game = Game([10, 20, 21], Hands { yours: [beginning(2), middle(1)], his: [ending(3)] })
  expect about_move(game, :you, first).text.ends_with("I can't move, so go again.")
}

test "he admits it when you spoil his landing" {
  game =
    Game([10, 20, 21], Hands { yours: [middle(1)], his: [beginning(2), ending(8)] }).after(first)
  expect about_move(game, :you, first).text
    == "8 take away 1 is 7. My lovely landing! Well spoiled."
}

// A finished game in which you each kept this many stories.
fn ended(yours: Int, his: Int) -> Game {
  hands = Hands {
    yours: List.filled(3, beginning(1)) + List.filled_by(yours, i => ending(3 + i)),
    his: List.filled_by(his, i => ending(5 - i)),
  }

  var game = Game([4, 5, 6], hands)
  while game.moves().first() is some(move) { game.play(move) }
  game
}

fn last_words(yours: Int, his: Int) -> Text { farewell(ended(yours, his)).text }

// These are all the scores that there are.
test last_words {
  3, 0 => "All three told! You have out-counted Anansi, and I bow with all eight knees."
  2, 1 => "All three told! You have out-counted Anansi, and I bow with all eight knees."
  1, 2 => "All three told! I win, but then I have more legs to count on."
  0, 3 => "All three told! I win, but then I have more legs to count on."
  2, 0 => "Up goes the unfinished one. You have out-counted Anansi, and I bow with all eight knees."
  1, 1 => "Up goes the unfinished one. We are even, which is how friends should part."
  0, 2 => "Up goes the unfinished one. I win, but then I have more legs to count on."
  1, 0 => "Up go the unfinished ones. You have out-counted Anansi, and I bow with all eight knees."
  0, 1 => "Up go the unfinished ones. I win, but then I have more legs to count on."
  0, 0 => "Up go the unfinished ones. We are even, which is how friends should part."
}

// What he says when you play your first card on a story that hangs eight knots up.
fn your_remark(yours: List<Card>, his: [Card]) -> Text {
  game = Game([10, 20, 21], Hands { yours, his: [beginning(2)] + his }).after(first)
  about_move(game, :you, first).text
}

test "he tells the truth about what your card did" {
  expect your_remark([middle(3)], [ending(5)]) == "8 take away 3 is 5. For me? You shouldn't have."
  expect your_remark([middle(3), ending(5)], [ending(5)])
    == "8 take away 3 is 5. Why, I have an ending just that long."
  expect your_remark([middle(3), ending(5)], [middle(1)])
    == "8 take away 3 is 5. I see that ending of yours."
  expect your_remark([middle(6)], [middle(1), ending(3)])
    == "8 take away 6 is 2. Too low for any ending, poor thing."
  expect your_remark([middle(4)], [middle(1), ending(3)])
    == "8 take away 4 is 4. I hadn't heard that part."
}

test "he greets a stranger" {
  game = Game([10, 20, 21], Hands { yours: [beginning(2)], his: [middle(1), ending(3)] })
  expect about_move(game, :you, first).text
    == "10 take away 2 is 8. A stranger! And I thought I knew everybody."
}

test "he gives a landing to whoever made it" {
  expect your_remark([ending(8), middle(1)], [])
    == "8 take away 8 is 0. Exactly! That one is yours."
  expect his_remark([], [ending(8), middle(1)])
    == "8 take away 8 is 0. Mine! I couldn't have told it without you."
}

test "he says that a kept story is over, and that only an ending may land" {
  game = ended(1, 0)
  expect about_misfit(:already_kept, middle(3), game.stories[0]).text
    == "That story is over, my friend."
  expect about_misfit(:needs_ending, middle(4), game.stories[1]).text
    == "4 words, and 4 knots to go. Very neat, but only an ending may touch the ground."
}

// How far ahead you end if Anansi plays his best, and if he helps you. This tries every way that
// the game could go.
fn final_leads(game: Game) -> (Int, Int) {
  so_far = game.score(:you) - game.score(:anansi)
  ends = game.moves().map(move => final_leads(game.after(move)))
  (forced, helped) = (ends.map(end => end.0), ends.map(end => end.1))
  sure = if game.turn == :you { forced.max() } else { forced.min() }
  (sure else so_far, helped.max() else so_far)
}

fn true_chances(game: Game, move: Move) -> Str {
  match final_leads(game) {
    (1..=3, _) => "Whose side is she on?"
    (_, 1..=3) if final_leads(game.after(move)).1 <= 0 => "That's safest, but it gives up the win."
    (_, 1..=3) => "But you'll only win if I slip."
    (0, _) => "You can't win now, but you can hold me to a tie."
    else => "You can't win now, but you may take a card back."
  }
}

test "at every turn, the hint gives the chances that trying every move finds" {
  set_time_limit(120s)
  var heard = Set<Text>()
  for seed in 0..300 {
    var rng = random.new(seed)
    var game = Game([6, 7, 9], Hands { yours: small_hand(edit rng), his: small_hand(edit rng) })
    while rng.choice(game.moves()) is some(move) {
      if game.turn == :you {
        truth = true_chances(game, move)
        hint = Hint { ..asos_hint(game), move }
        expect advice(game, hint).text.cut_text(" thread. ").1 == truth
        heard.add(truth)
      }

      game.play(move)
    }
  }

  expect heard.size == 5
}

// How safe a move is, and then whether you can still win after it.
fn prospect(game: Game, move: Move) -> (Int, Bool) {
  (sure, helped) = final_leads(game.after(move))
  (sure, helped > 0)
}

test "at every turn, Aso's card is safest, and only gives up the win if all the safest do" {
  set_time_limit(120s)
  var wins_saved = 0
  for seed in 0..300 {
    var rng = random.new(seed)
    var game = Game([7, 8, 9], Hands { yours: small_hand(edit rng), his: small_hand(edit rng) })
    while rng.choice(game.moves()) is some(move) {
      if game.turn == :you {
        (hinted, usual) = (asos_hint(game).move, best_move(game, 20) else panic("it's your turn"))
        expect game.moves().map(other => prospect(game, other)).max() == prospect(game, hinted)
        if hinted != usual {
          expect prospect(game, hinted) > prospect(game, usual)
          wins_saved += 1
        }
      }

      game.play(move)
    }
  }

  expect wins_saved > 0
}
