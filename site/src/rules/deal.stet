// Shuffling and dealing. The way in is `Deal.game`, which always gives a Deal the same game.
//
// Addresses that people have kept rely on that, so what's dealt here is fixed for good
// (old_addresses.tests). That includes the moves that `is_lively` gets from tactics.stet.
import random { Rng }
import ./best_play { cards_held, is_sure_win }
import ./card { Card, Part, of_part }
import ./game { Game, Hands, story_count }
import ./phrases { Edition, Hero, hero_of, his_copy }
import ./stacked { stacked_deal }
import ./tactics { Mood, best_move, can_force_win }

const shortest_thread = 13
const longest_thread = 18

table hand_size(part: Part) -> Size {
  :beginning => 2
  :middle    => 4
  :ending    => 4
}

// The cards of a player's own that go into a deal, which are at most as many as one hand has.
pub type OwnCards = List<Card> where Part.all.all(part => of_part(it, part).size <= hand_size(part))

// Which deal it is. This is all that an address needs to get the same threads and hands again.
pub data Deal { edition: Edition, seed: u32, own: OwnCards = [] }

// As many of a book's cards as a deal has room for.
pub fn draw(book: [Card], edit rng: Rng) -> OwnCards {
  claim every card in result { book.has(card) }
  claim every part: Part {
    of_part(result, part).size
      == min(of_part(book, part).size, if part == :beginning { 2 } else { 4 })
  }

  rng.sample(of_part(book, :beginning), hand_size(:beginning))
    + rng.sample(of_part(book, :middle), hand_size(:middle))
    + rng.sample(of_part(book, :ending), hand_size(:ending))
}

// The game as it's dealt, with your own cards in place of some of his.
pub fn Deal.game(self) -> Game {
  claim is_sure_win(result) and is_fresh(result) and has_all(result, @own)
  claim if @own.is_empty() { is_lively(result) }

  var rng = random.new(@seed)
  if not @own.is_empty() { return shuffle_or_stack(self, edit rng) }

  // With only his own phrases, he never gives up.
  loop {
    if good_shuffle(self, edit rng) is some(game) { return game }
  }
}

// Nobody can try every book, so this doesn't count on a shuffle passing.
fn shuffle_or_stack(deal: Deal, edit rng: Rng) -> Game {
  claim terminates
  claim is_sure_win(result) and is_fresh(result) and has_all(result, deal.own)

  good_shuffle(deal, edit rng) else stacked_deal(deal.own)
}

// With the most lopsided cards that were tried, about one shuffle in 25 passes.
const most_shuffles = 500

// Many shuffles are lost from the start, or so cagey that hardly a story lands. Anansi is too good
// a host to deal those, so he shuffles again.
fn good_shuffle(deal: Deal, edit rng: Rng) -> Game? {
  claim if result is some(game) {
    is_sure_win(game) and is_lively(game) and is_fresh(game) and has_all(game, deal.own)
  }

  for _ in 0..most_shuffles {
    game = shuffle(deal, edit rng)
    if is_lively(game) and can_force_win(game) { return game }
  }

  none
}

// No story has begun, each player holds ten cards, and you go first.
pub spec fn is_fresh(game: Game) -> Bool {
  game.stories.all(story => story.cards.is_empty())
    and game.hands.yours.size == 10
    and game.hands.his.size == 10
    and game.turn == :you
}

pub spec fn has_all(game: Game, own: [Card]) -> Bool {
  every card in own { game.hands.yours.has(card) or game.hands.his.has(card) }
}

// Whether two crafty players would land most of the stories.
fn is_lively(take game: Game) -> Bool {
  while best_move(game, Mood.crafty.foresight) is some(move) {
    decreases cards_held(game)

    game.play(move)
  }

  game.score(:you) + game.score(:anansi) >= 2
}

fn shuffle(deal: Deal, edit rng: Rng) -> Game {
  claim is_fresh(result)
  claim has_all(result, deal.own)

  var hands = Hands { yours: [], his: [] }
  beginnings = pile_of(:beginning, deal, edit rng)
  share(beginnings, edit hands)
  share(pile_of(:middle, deal, edit rng), edit hands)
  share(pile_of(:ending, deal, edit rng), edit hands)

  lengths = List.filled_by(longest_thread - shortest_thread + 1, i => shortest_thread + i)
  game = Game(rng.sample(lengths, story_count), hands)
  prove game.stories[0].takes(game.hands.yours[0])
  game
}

// Both hands' cards of one part. Yours go in at random places, so that either hand may get them.
fn pile_of(part: Part, deal: Deal, edit rng: Rng) -> List<Card> {
  claim result.size == 2 * hand_size(part)
  claim if part == :beginning { result.all(card => card.part == :beginning) }
  claim every card in deal.own { card.part != part or result.has(card) }

  yours = of_part(deal.own, part)
  var pile = some_of_his(part, 2 * hand_size(part) - yours.size, deal, edit rng)
  for i, card in yours {
    invariant every j in 0..i { pile.has(yours[j]) }

    pile.insert(rng.below(pile.size + 1), card)
  }

  pile
}

// No two of his beginnings are about one hero.
fn some_of_his(part: Part, count: Size, deal: Deal, edit rng: Rng) -> List<Card> {
  require count <= 2 * hand_size(part)
  claim result.size == count
  claim if part == :beginning { result.all(card => card.part == :beginning) }

  deck = deal.edition.deck()
  taken = written_first(part, deal)
  if part == :middle { return rng.sample(without(deck.middles, taken), count) }
  if part == :ending { return rng.sample(without(deck.endings, taken), count) }
  var beginnings = List<Card>()
  for hero in rng.sample(without(Hero.all, taken.filter_map(card => hero_of([card]))), count) {
    beginnings.append(rng.sample(deck.beginnings[Int(hero)], 1))
  }

  beginnings
}

// His cards of one part that you wrote before he did. Yours stand for them, so he leaves them out.
fn written_first(part: Part, deal: Deal) -> List<Card> {
  // So he has enough left, however many editions there are.
  claim result.size <= 6

  // Your beginning may be his middle, or your middle his beginning. Only an ending has an "and".
  yours = if part == :ending {
    of_part(deal.own, :ending)
  } else {
    of_part(deal.own, :beginning) + of_part(deal.own, :middle)
  }

  of_part(yours.filter_map(card => his_copy(card, deal.edition)), part)
}

fn without<T: Equal + Copy>(items: [T], unwanted: [T]) -> List<T> {
  claim result.size >= items.size - unwanted.size

  var left: List<T> = items
  for item in unwanted {
    if left.find(item) is some(place) { _ = left.remove(place) }
  }

  left
}

// Gives each player half of the cards, with the shortest first.
fn share(cards: [Card], edit hands: Hands) {
  spec before = old hands
  claim before.yours.is_prefix_of(hands.yours) and before.his.is_prefix_of(hands.his)
  claim is_permutation(hands.yours[before.yours.size..], cards[..cards.size / 2])
  claim is_permutation(hands.his[before.his.size..], cards[cards.size / 2..])
  claim every card in cards { hands.yours.has(card) or hands.his.has(card) }

  half = cards.size / 2
  hands.yours.append(cards[..half].sorted_by(card => card.drop()))
  hands.his.append(cards[half..].sorted_by(card => card.drop()))
}
