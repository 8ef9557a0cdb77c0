// Shuffling and dealing. The same seed always gives the same deal.
//
// Addresses that people have kept rely on that, so what's dealt here is fixed for good
// (old_addresses.tests). That includes the moves that `is_lively` gets from tactics.stet.
import random { Rng }
import ./best_play { is_sure_win }
import ./card { Card }
import ./game { Game, Hands, story_count }
import ./phrases { Hero }
import ./tactics { Mood, best_move, can_force_win }

const shortest_thread = 13
const longest_thread = 18

const beginnings_each = 2
const middles_each = 4
const endings_each = 4

// Many shuffles are lost from the start, or so cagey that hardly a story lands. Anansi is too good
// a host to deal those, so he shuffles again.
pub fn deal(seed: u32) -> Game {
  claim is_sure_win(result) and is_lively(result)
  claim is_fresh(result)

  var rng = random.new(seed)
  loop {
    game = shuffle(edit rng)
    if is_lively(game) and can_force_win(game) { return game }
  }
}

// No story has begun, each player holds ten cards, and you go first.
spec fn is_fresh(game: Game) -> Bool {
  game.stories.all(story => story.cards.is_empty())
    and game.hands.yours.size == 10
    and game.hands.his.size == 10
    and game.turn == :you
}

// Whether two crafty players would land most of the stories.
fn is_lively(take game: Game) -> Bool {
  while best_move(game, Mood.crafty.foresight) is some(move) { game.play(move) }
  game.score(:you) + game.score(:anansi) >= 2
}

fn shuffle(edit rng: Rng) -> Game {
  claim is_fresh(result)

  var beginnings = List<Card>()
  for hero in rng.sample(Hero.all, 2 * beginnings_each) {
    invariant every card in beginnings { card.part == :beginning }

    beginnings.append(rng.sample(phrases.beginnings(hero), 1))
  }

  var hands = Hands { yours: [], his: [] }
  share(beginnings, edit hands)
  prove beginnings[..2].has(hands.yours[0])
  share(rng.sample(phrases.middles, 2 * middles_each), edit hands)
  share(rng.sample(phrases.endings, 2 * endings_each), edit hands)

  lengths = List.filled_by(longest_thread - shortest_thread + 1, i => shortest_thread + i)
  game = Game(rng.sample(lengths, story_count), hands)
  prove game.stories[0].takes(game.hands.yours[0])
  game
}

// Gives each player half of the cards, with the shortest first.
fn share(cards: [Card], edit hands: Hands) {
  spec before = old hands
  claim before.yours.is_prefix_of(hands.yours) and before.his.is_prefix_of(hands.his)
  claim is_permutation(hands.yours[before.yours.size..], cards[..cards.size / 2])
  claim is_permutation(hands.his[before.his.size..], cards[cards.size / 2..])

  half = cards.size / 2
  hands.yours.append(cards[..half].sorted_by(card => card.drop()))
  hands.his.append(cards[half..].sorted_by(card => card.drop()))
}
