import ./lookahead { to_the_end }
import ./samples { cards_of, random_book }

// The first few, a spread of the 100,000 that the page draws from, and the last that an address has
// room for.
const seeds: List<u32> = List.filled_by(12, i => u32(i))
  + List.filled_by(20, i => u32(4_999 + 5_000 * i))
  + [u32.max_value()]

test "each player gets two beginnings, four middles and four endings, and no card comes twice" {
  game = Deal { seed: each(seeds), edition: each(Edition.all) }.game()
  for hand in [game.hands.yours, game.hands.his] {
    expect Part.all.map(part => hand.count(card => card.part == part)) == [2, 4, 4]
  }

  expect Set.of((game.hands.yours + game.hands.his).map(card => card.phrase())).size == 20
  expect game.stories.all(story => 13 <= story.length <= 18 and story.cards.is_empty())
  expect game.turn == :you
}

test "a seed gives its own deal, every time" {
  deal = Deal { edition: each(Edition.all), seed: 1 }
  expect deal.game() == deal.game()
  expect deal.game() != Deal { ..deal, seed: 2 }.game()
}

test "counting to the end beats him in any mood" {
  dealt = Deal { seed: each(seeds), edition: each(Edition.all) }.game()
  for mood in Mood.all {
    var game = copy dealt
    while best_move(game, if game.turn == :you { to_the_end } else { mood.foresight })
        is some(move) {
      game.play(move)
    }

    expect game.leader() == :you
  }
}

fn expect_fair_deal(game: Game, own: [Card], edition: Edition) {
  held = game.hands.yours + game.hands.his
  his = phrases.all_cards(edition).filter(card => not own.has(card))
  expect own.all(card => held.has(card)) and held.count(card => his.has(card)) == 20 - own.size
  wordings = Set.of(held.map(card => card.phrase().lower_ascii()))
  expect wordings.size == 20
  heroes = of_part(phrases.all_cards(edition), :beginning)
    .filter(card => wordings.has(card.phrase().lower_ascii()))
    .map(card => hero_of([card]))
  expect Set.of(heroes).size == heroes.size
  for hand in [game.hands.yours, game.hands.his] {
    expect Part.all.map(part => hand.count(card => card.part == part)) == [2, 4, 4]
  }

  var played = copy game
  while best_move(played, to_the_end) is some(move) { played.play(move) }
  expect game.turn == :you and played.leader() == :you
}

test "a deal has your cards in place of his, keeps its mix, and can be won" {
  var rng = random.new(each(0..40))
  book = random_book(edit rng)
  own = draw(book, edit rng)
  for (part, most) in [(Part.beginning, 2), (Part.middle, 4), (Part.ending, 4)] {
    expect own.count(card => card.part == part) == min(most, book.count(card => card.part == part))
  }

  edition = each(Edition.all)
  game = Deal { edition, seed: u32(rng.below(100_000)), own }.game()
  expect game.stories.all(story => 13 <= story.length <= 18)
  expect_fair_deal(game, own, edition)
}

test "the most lopsided books give deals that can be won" {
  own = cards_of(:beginning, 2, each(1, 8))
    + cards_of(:middle, 4, each(1, 2, 8))
    + cards_of(:ending, 4, each(3, 8))
  edition = each(Edition.all)
  game = Deal { edition, seed: each(0, 1), own }.game()
  expect game.stories.all(story => 13 <= story.length <= 18)
  expect_fair_deal(game, own, edition)
}

test "the deal that he stacks, if no shuffle will do, has your cards and can be won" {
  var rng = random.new(each(0..300))
  own = draw(random_book(edit rng), edit rng)
  expect_fair_deal(stacked_deal(own), own, :first)
}

test "any card of a full book may be drawn, and may go to either hand" {
  book = Part.all.flat_map(part => cards_of(part, 20, 8))
  edition = each(Edition.all)
  var rng = random.new(0), yours = Set<Card>(), his = Set<Card>()
  for _ in 0..300 {
    hands = shuffle(Deal { edition, seed: 0, own: draw(book, edit rng) }, edit rng).hands
    for card in hands.yours { yours.add(card) }
    for card in hands.his { his.add(card) }
  }

  expect book.all(card => yours.has(card) and his.has(card))
}

test "300 deals of the second edition show every phrase, and some have none of the twelve" {
  set_time_limit(240s)
  own: List<Card> = if each(false, true) { [Card(:beginning, "My cousin Zoë")] } else { [] }
  var seen = Set<Card>(), counts_of_new = Set<Int>()
  for i in 0..300 {
    game = Deal { edition: :second, seed: u32(333 * i), own }.game()
    expect_fair_deal(game, own, :second)
    held = game.hands.yours + game.hands.his
    for card in held { seen.add(card) }
    counts_of_new.add(phrases.additions(:second).count(card => held.has(card)))
  }

  expect phrases.all_cards(:second).all(card => seen.has(card))
  expect [0, 1, 2, 3, 4].all(count => counts_of_new.has(count))
}

test "no card comes twice if you wrote it before he did, in any part or capitals" {
  var rng = random.new(each(0..60))
  book = rng.sample(phrases.additions(:second), rng.between(1, 12)).map(card => {
    part = if card.part == :ending { card.part } else { Part.all[rng.below(2)] }
    Card(part, if rng.below(2) == 0 { card.phrase() } else { card.phrase().upper_ascii() })
  })

  own = draw(book, edit rng)
  game = Deal { edition: :second, seed: u32(rng.below(100_000)), own }.game()
  expect_fair_deal(game, own, :second)
  expect_fair_deal(stacked_deal(own), own, :second)
}
