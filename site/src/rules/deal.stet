// Shuffling and dealing. The same seed always gives the same deal.
//
// Addresses that people have kept rely on that, so what's dealt here is fixed for good
// (old_addresses.tests). That includes the moves that `is_lively` gets from tactics.stet.
import random { Rng }
import ./best_play { is_sure_win }
import ./card { Card, Part }
import ./game { Game, Hands, story_count }
import ./phrases { Hero }
import ./stacked { stacked_deal }
import ./tactics { Mood, best_move, can_force_win }

const shortest_thread = 13
const longest_thread = 18

table hand_size(part: Part) -> Size {
  :beginning => 2
  :middle    => 4
  :ending    => 4
}

// The cards of a player's own that go into a deal, which are at most as many as one hand has.
pub type OwnCards = List<Card> where Part.all.all(part => of_part(it, part).size <= hand_size(part))

pub fn of_part(cards: [Card], part: Part) -> List<Card> { cards.filter(card => card.part == part) }

// As many of a book's cards as a deal has room for.
pub fn draw(book: [Card], edit rng: Rng) -> OwnCards {
  rng.sample(of_part(book, :beginning), hand_size(:beginning))
    + rng.sample(of_part(book, :middle), hand_size(:middle))
    + rng.sample(of_part(book, :ending), hand_size(:ending))
}

// Many shuffles are lost from the start, or so cagey that hardly a story lands. Anansi is too good
// a host to deal those, so he shuffles again.
pub fn deal(seed: u32) -> Game {
  claim is_sure_win(result) and is_lively(result)
  claim is_fresh(result)

  var rng = random.new(seed)
  loop {
    game = shuffle([], edit rng)
    if is_lively(game) and can_force_win(game) { return game }
  }
}

// A deal that has these cards in place of some of his.
pub fn deal_with(seed: u32, own: OwnCards) -> Game {
  claim is_sure_win(result) and is_fresh(result)

  if own.is_empty() { deal(seed) } else { shuffle_or_stack(seed, own) }
}

// With the most lopsided cards that were tried, about one shuffle in 25 passes.
const most_shuffles = 500

// Nobody can try every book, so this doesn't count on a shuffle passing.
fn shuffle_or_stack(seed: u32, own: OwnCards) -> Game {
  claim terminates
  claim is_sure_win(result) and is_fresh(result)

  var rng = random.new(seed)
  for _ in 0..most_shuffles {
    game = shuffle(own, edit rng)
    if is_lively(game) and can_force_win(game) { return game }
  }

  stacked_deal(own)
}

// No story has begun, each player holds ten cards, and you go first.
pub spec fn is_fresh(game: Game) -> Bool {
  game.stories.all(story => story.cards.is_empty())
    and game.hands.yours.size == 10
    and game.hands.his.size == 10
    and game.turn == :you
}

// Whether two crafty players would land most of the stories.
fn is_lively(take game: Game) -> Bool {
  while best_move(game, Mood.crafty.foresight) is some(move) { game.play(move) }
  game.score(:you) + game.score(:anansi) >= 2
}

fn shuffle(own: OwnCards, edit rng: Rng) -> Game {
  claim is_fresh(result)

  var beginnings = List<Card>()
  for hero in rng.sample(Hero.all, room_for_his(own, :beginning)) {
    invariant every card in beginnings { card.part == :beginning }

    beginnings.append(rng.sample(phrases.beginnings(hero), 1))
  }

  var hands = Hands { yours: [], his: [] }
  share(mixed(beginnings, of_part(own, :beginning), edit rng), edit hands)
  middles = rng.sample(phrases.middles, room_for_his(own, :middle))
  share(mixed(middles, of_part(own, :middle), edit rng), edit hands)
  endings = rng.sample(phrases.endings, room_for_his(own, :ending))
  share(mixed(endings, of_part(own, :ending), edit rng), edit hands)

  lengths = List.filled_by(longest_thread - shortest_thread + 1, i => shortest_thread + i)
  game = Game(rng.sample(lengths, story_count), hands)
  prove game.stories[0].takes(game.hands.yours[0])
  game
}

fn room_for_his(own: OwnCards, part: Part) -> Size { 2 * hand_size(part) - of_part(own, part).size }

// Slips each card into the pile at a random place, so that either hand may get it.
fn mixed(take pile: List<Card>, cards: [Card], edit rng: Rng) -> List<Card> {
  for card in cards { pile.insert(rng.below(pile.size + 1), card) }
  pile
}

// Gives each player half of the cards, with the shortest first.
fn share(cards: [Card], edit hands: Hands) {
  spec before = old hands
  claim before.yours.is_prefix_of(hands.yours) and before.his.is_prefix_of(hands.his)
  claim is_permutation(hands.yours[before.yours.size..], cards[..cards.size / 2])
  claim is_permutation(hands.his[before.his.size..], cards[cards.size / 2..])

  half = cards.size / 2
  hands.yours.append(cards[..half].sorted_by(card => card.drop()))
  hands.his.append(cards[half..].sorted_by(card => card.drop()))
}
