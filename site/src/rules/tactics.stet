// How Anansi chooses a card.
import ./game { Game, Move }
import ./lookahead { lead, to_the_end }
import ./story { Story }

// `foresight` is how many cards he counts ahead, starting with his own.
pub table Mood | label: Str  | foresight: Int {
  sleepy       | "Sleepy"    | 1
  crafty       | "Crafty"    | 3
  legendary    | "Legendary" | to_the_end
}

// The best move for whoever's turn it is. Among moves that win as much, it leaves the most stories
// able to land, since Anansi would rather hear a story than waste one, and then is the wordiest.
pub fn best_move(game: Game, foresight: Int) -> Move? {
  require foresight >= 1
  claim if result is some(move) { game.allows(move) }
  claim (result is none) == (game.turn is none)

  player = try game.turn
  game.moves().max_by(move => {
    next = game.after(move)
    wasted = next.stories.count(story => is_stranded(next, story))
    (lead(next, player, foresight - 1), -wasted, game.hands.of(player)[move.card].drop())
  })
}

// Whether a story hangs too low for any ending that either player still holds.
pub fn is_stranded(game: Game, story: Story) -> Bool {
  held = game.hands.yours + game.hands.his
  story.keeper is none
    and not held.any(card => card.part == :ending and card.drop() <= story.height)
}

// Whether you can be sure of keeping the most stories, however well Anansi plays.
pub fn can_force_win(game: Game) -> Bool { lead(game, :you, to_the_end) > 0 }
