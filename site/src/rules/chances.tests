import random
import ./game { Lengths }
import ./samples { random_turns, small_hand }

// How far ahead you end if Anansi plays his best, and if he helps you. This tries every way that
// the game could go.
fn final_leads(game: Game) -> (Int, Int) {
  so_far = game.score(:you) - game.score(:anansi)
  ends = game.moves().map(move => final_leads(game.after(move)))
  (forced, helped) = (ends.map(end => end.0), ends.map(end => end.1))
  sure = if game.turn == :you { forced.max() } else { forced.min() }
  (sure else so_far, helped.max() else so_far)
}

// Each of your turns in 300 small games of random cards, on threads of these lengths.
fn your_turns(lengths: Lengths) -> List<(Game, Move)> {
  var turns = List<(Game, Move)>()
  for seed in 0..300 {
    var rng = random.new(seed)
    game = Game(lengths, Hands { yours: small_hand(edit rng), his: small_hand(edit rng) })
    turns.append(random_turns(game, edit rng).filter(((before, _)) => before.turn == :you))
  }

  turns
}

fn true_chances(game: Game) -> Chances {
  match final_leads(game) {
    (1..=3, _) => :sure_win
    (_, 1..=3) => :possible_win
    (0, _) => :sure_tie
    else => :neither
  }
}

fn truly_gives_up_win(game: Game, move: Move) -> Bool {
  final_leads(game).1 > 0 and final_leads(game.after(move)).1 <= 0
}

test "at every turn, the hint gives the chances that trying every move finds" {
  set_time_limit(120s)
  var met = Set<(Chances, Bool)>()
  for (game, move) in your_turns([6, 7, 9]) {
    hint = asos_hint(game)
    expect hint.chances == true_chances(game)
    expect hint.gives_up_win == truly_gives_up_win(game, hint.move)

    // Aso's card seldom gives up a win, so this also asks about the card that's played.
    is_given_up = gives_up_win(game, move)
    expect is_given_up == truly_gives_up_win(game, move)
    met.add((hint.chances, hint.chances == :possible_win and is_given_up))
  }

  // Those are the five things that Anansi can say of a hint.
  expect met.size == 5
}

// How safe a move is, and then whether you can still win after it.
fn prospect(game: Game, move: Move) -> (Int, Bool) {
  (sure, helped) = final_leads(game.after(move))
  (sure, helped > 0)
}

test "at every turn, Aso's card is safest, and only gives up the win if all the safest do" {
  set_time_limit(120s)
  var wins_saved = 0
  for (game, _) in your_turns([7, 8, 9]) {
    (hinted, usual) = (asos_hint(game).move, best_move(game, 20) else panic("it's your turn"))
    expect game.moves().map(other => prospect(game, other)).max() == prospect(game, hinted)
    if hinted != usual {
      expect prospect(game, hinted) > prospect(game, usual)
      wins_saved += 1
    }
  }

  expect wins_saved > 0
}
