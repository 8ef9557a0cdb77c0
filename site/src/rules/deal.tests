import ./lookahead { to_the_end }
import ./samples { cards_of, random_book }

// The first few, a spread of the 100,000 that the page draws from, and the last that an address has
// room for.
const seeds: List<u32> = List.filled_by(12, i => u32(i))
  + List.filled_by(20, i => u32(4_999 + 5_000 * i))
  + [u32.max_value()]

test "each player gets two beginnings, four middles and four endings, and no card comes twice" {
  game = deal(each(seeds))
  for hand in [game.hands.yours, game.hands.his] {
    expect Part.all.map(part => hand.count(card => card.part == part)) == [2, 4, 4]
  }

  expect Set.of((game.hands.yours + game.hands.his).map(card => card.phrase())).size == 20
  expect game.stories.all(story => 13 <= story.length <= 18 and story.cards.is_empty())
  expect game.turn == :you
}

test "a seed gives its own deal, every time" {
  expect deal(1) == deal(1)
  expect deal(1) != deal(2)
}

test "counting to the end beats him in any mood" {
  dealt = deal(each(seeds))
  for mood in Mood.all {
    var game = copy dealt
    while best_move(game, if game.turn == :you { to_the_end } else { mood.foresight })
        is some(move) {
      game.play(move)
    }

    expect game.leader() == :you
  }
}

fn expect_fair_deal(game: Game, own: [Card]) {
  held = game.hands.yours + game.hands.his
  his = Hero.all.flat_map(phrases.beginnings) + phrases.middles + phrases.endings
  expect own.all(card => held.has(card)) and held.count(card => his.has(card)) == 20 - own.size
  expect Set.of(held.map(card => card.phrase())).size == 20
  for hand in [game.hands.yours, game.hands.his] {
    expect Part.all.map(part => hand.count(card => card.part == part)) == [2, 4, 4]
  }

  var played = copy game
  while best_move(played, to_the_end) is some(move) { played.play(move) }
  expect game.turn == :you and played.leader() == :you
}

test "a deal has your cards in place of his, keeps its mix, and can be won" {
  var rng = random.new(each(0..40))
  book = random_book(edit rng)
  own = draw(book, edit rng)
  for (part, most) in [(Part.beginning, 2), (Part.middle, 4), (Part.ending, 4)] {
    expect own.count(card => card.part == part) == min(most, book.count(card => card.part == part))
  }

  game = deal_with(u32(rng.below(100_000)), own)
  expect game.stories.all(story => 13 <= story.length <= 18)
  expect_fair_deal(game, own)
}

test "the most lopsided books give deals that can be won" {
  own = cards_of(:beginning, 2, each(1, 8))
    + cards_of(:middle, 4, each(1, 2, 8))
    + cards_of(:ending, 4, each(3, 8))
  game = deal_with(each(0, 1), own)
  expect game.stories.all(story => 13 <= story.length <= 18)
  expect_fair_deal(game, own)
}

test "the deal that he stacks, if no shuffle will do, has your cards and can be won" {
  var rng = random.new(each(0..300))
  own = draw(random_book(edit rng), edit rng)
  expect_fair_deal(stacked_deal(own), own)
}

test "any card of a full book may be drawn, and may go to either hand" {
  book = Part.all.flat_map(part => cards_of(part, 20, 8))
  var rng = random.new(0), yours = Set<Card>(), his = Set<Card>()
  for _ in 0..300 {
    hands = shuffle(draw(book, edit rng), edit rng).hands
    for card in hands.yours { yours.add(card) }
    for card in hands.his { his.add(card) }
  }

  expect book.all(card => yours.has(card) and his.has(card))
}
