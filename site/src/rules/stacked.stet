// Anansi's last resort, if no shuffle will do: a deal that he can't win, whatever your cards are.
//
// Only the first thread is long enough for a story. A beginning of one word leaves it three knots
// up, where none of his cards fits, and one of your endings does.
import ./best_play { a_best_move, a_sure_win_is_sure, cards_held, is_sure_win, nobody_has_to_slip }
import ./card { Card, of_part }
import ./deal { OwnCards, has_all, is_fresh }
import ./game { Game, Hands, Move }
import ./phrases { Edition }
import ./story { Player }

part proofs/stacked

const one_word_beginnings: List<Card> = [Card(:beginning, "Leopard"), Card(:beginning, "Hornet")]
const spare_beginnings: List<Card> = [Card(:beginning, "A tortoise"), Card(:beginning, "A yam")]
const short_middles = four_of(Edition.first.deck().middles, 1)
const long_middles = four_of(Edition.first.deck().middles, 4)
const short_endings = four_of(Edition.first.deck().endings, 3)
const long_endings = four_of(Edition.first.deck().endings, 4)

fn four_of(pile: [Card], drop: Int) -> List<Card> { pile.filter(card => card.drop() == drop)[..4] }

pub fn stacked_deal(own: OwnCards) -> Game {
  claim is_sure_win(result) and is_fresh(result)
  claim has_all(result, own)

  endings = of_part(own, :ending)
  (your_endings, his_endings) = if endings.any(card => card.drop() == 3) {
    (topped_up(endings, short_endings), copy long_endings)
  } else {
    (copy short_endings, topped_up(endings, long_endings))
  }

  game = Game([4, 3, 2], Hands {
    yours: one_word_beginnings + topped_up(of_part(own, :middle), short_middles) + your_endings,
    his: topped_up(of_part(own, :beginning), spare_beginnings) + long_middles + his_endings,
  })

  prove game.stories[0].takes(game.hands.yours[0])
  prove is_fresh(game)
  proof your_first_card_wins(game)
  game
}

fn topped_up(own: List<Card>, his: [Card]) -> List<Card> { own + his[own.size..] }
