// The game that's being played, and what happens from one moment of it to the next.
import router
import ./rules/card { Card }
import ./rules/deal { deal }
import ./rules/game { Game, Move }
import ./rules/tactics { Mood, best_move }

const deal_count = 100_000

pub var game: Game = deal(asked_deal() else u32(Random.below(deal_count)))

// The place in your hand of the card that you've picked up.
pub var held: Size? = none

pub live is_your_move = @game.turn == :you
pub live held_card: Card? = @held.map(place => @game.hands.yours[place])

fn asked_deal() -> u32? { u32.of(try (try router.query("deal")).to_int()) }

pub fn pick(place: Size) {
  if not @is_your_move { return }
  @held = if @held == place { none } else { place }
}

pub fn add_to(story: Size) {
  card = @held else return
  if not @game.allows(Move { card, story }) { return }
  @held = none
  @game.play(Move { card, story })
  while @game.turn == :anansi and best_move(@game, Mood.crafty.foresight) is some(move) {
    @game.play(move)
  }
}
