// Cards, books and games that the tests share. The fingerprints in old_addresses.tests depend on
// how `random_book` and `random_turns` use their random numbers.
import random { Rng }
import ./card { Card, Part }
import ./deal { Deal }
import ./game { Game, Move }
import ./history { History }

// These cards are for tests in which only the number of words matters.
fn blah(part: Part, words: Size) -> Card { Card(part, "blah ".repeat(words).trim()) }

pub fn beginning(words: Size) -> Card { blah(:beginning, words) }
pub fn middle(words: Size) -> Card { blah(:middle, words) }
pub fn ending(words: Size) -> Card { Card(:ending, "blah and" + " blah".repeat(words - 2)) }

// A hand that's small enough for a test to try every move.
pub fn small_hand(edit rng: Rng) -> List<Card> {
  var hand = List<Card>()
  for _ in 0..1 + rng.below(2) { hand.push(beginning(1 + rng.below(3))) }
  for _ in 0..rng.below(3) { hand.push(middle(1 + rng.below(4))) }
  for _ in 0..rng.below(4) { hand.push(ending(3 + rng.below(3))) }
  hand
}

// A card that could be in a book. Each `n` below 676 gives a different one.
pub fn nth_card(n: Int, part: Part, words: Size) -> Card {
  name =
    "{if part == :beginning { "Z" } else { "z" }}ɔ{Char(u8('a' + n / 26))}{Char(u8('a' + n % 26))}"
  rest = if part == :ending {
    " and" + " blah".repeat(words - 2)
  } else {
    " blah".repeat(words - 1)
  }

  Card(part, name + rest)
}

pub fn cards_of(part: Part, count: Size, words: Size) -> List<Card> {
  List.filled_by(count, n => nth_card(100 * Int(part) + n, part, words))
}

// From 1 to 20 cards, of any parts and lengths.
pub fn random_book(edit rng: Rng) -> List<Card> {
  var cards = List<Card>()
  for n in 0..rng.between(1, 20) {
    part = Part.all[rng.below(3)]
    cards.push(nth_card(n, part, rng.between(if part == :ending { 3 } else { 1 }, 8)))
  }

  cards
}

// The deal at an address such as "/?deal=77".
pub fn numbered(seed: Int) -> Deal { Deal { edition: :first, seed: u32(seed) } }

// Both players play random cards until the game ends. This gives each move, with the game before
// it.
pub fn random_turns(take game: Game, edit rng: Rng) -> List<(Game, Move)> {
  var turns = List<(Game, Move)>()
  while rng.choice(game.moves()) is some(move) {
    turns.push((game, move))
    game.play(move)
  }

  turns
}

pub fn played_out(take history: History, edit rng: Rng) -> History {
  for (_, move) in random_turns(history.game, edit rng) { history.play(move) }
  history
}
