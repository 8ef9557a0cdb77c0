// How Anansi chooses a card.
import ./best_play {
  a_best_move, cards_held, is_sure_win, no_move_does_better, one_move_does_as_well, true_lead,
}
import ./game { Game, Move }
import ./lookahead { lead, to_the_end }
import ./story { Player, Story }

// `foresight` is how many cards he counts ahead, starting with his own.
pub table Mood | label: Str  | foresight: Int {
  sleepy       | "Sleepy"    | 1
  crafty       | "Crafty"    | 3
  legendary    | "Legendary" | to_the_end
}

// The best move for whoever's turn it is.
pub fn best_move(game: Game, foresight: Int) -> Move? {
  require foresight >= 1
  claim if result is some(move) { game.allows(move) }
  claim (result is none) == (game.turn is none)

  // As far as he counts, no other move would leave him further ahead.
  claim if result is some(move) and game.turn is some(mover) {
    true_lead(game.after(move), mover, foresight - 1) == true_lead(game, mover, foresight)
  }

  // So counting to the end never lets your sure win go, and never lets Anansi give you one.
  claim if result is some(move) and foresight >= cards_held(game) {
    is_sure_win(game.after(move)) == is_sure_win(game)
  }

  player = try game.turn
  best = try best_among(game, player, game.moves(), foresight)
  proof no_move_does_better(game, player, foresight, best)
  proof one_move_does_as_well(game, player, foresight)
  prove game.moves().has(a_best_move(game, player, foresight))
  best
}

// Which of these moves of theirs a player likes best.
pub fn best_among(game: Game, player: Player, moves: [Move], foresight: Int) -> Move? {
  moves.max_by(move => merit(game, player, move, foresight))
}

// A later field only breaks a tie. Among moves that win as much, Anansi leaves the most stories
// able to land, since he would rather hear a story than waste one, and then he's the wordiest.
data Merit { lead: Int, stories_not_stranded: Int, words: Int }
Merit is Ordered

fn merit(game: Game, player: Player, move: Move, foresight: Int) -> Merit {
  next = game.after(move)
  Merit {
    lead: lead(next, player, foresight - 1),
    stories_not_stranded: next.stories.count(story => not is_stranded(next, story)),
    words: game.hands.of(player)[move.card].drop(),
  }
}

// Whether a story hangs too low for any ending that either player still holds.
pub fn is_stranded(game: Game, story: Story) -> Bool {
  held = game.hands.yours + game.hands.his
  story.keeper is none
    and not held.any(card => card.part == :ending and card.drop() <= story.height)
}

// Whether you can be sure of keeping the most stories, however well Anansi plays.
pub fn can_force_win(game: Game) -> Bool {
  claim result == is_sure_win(game)

  lead(game, :you, to_the_end) > 0
}
