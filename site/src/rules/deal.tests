import ./card { Part }
import ./lookahead { to_the_end }

// The first few, a spread of the 100,000 that the page draws from, and the last that an address has
// room for.
const seeds: List<u32> = List.filled_by(12, i => u32(i))
  + List.filled_by(20, i => u32(4_999 + 5_000 * i))
  + [u32.max_value()]

test "each player gets two beginnings, four middles and four endings, and no card comes twice" {
  game = deal(each(seeds))
  for hand in [game.hands.yours, game.hands.his] {
    expect Part.all.map(part => hand.count(card => card.part == part)) == [2, 4, 4]
  }

  expect Set.of((game.hands.yours + game.hands.his).map(card => card.phrase())).size == 20
  expect game.stories.all(story => 13 <= story.length <= 18 and story.cards.is_empty())
  expect game.turn == :you
}

test "a seed gives its own deal, every time" {
  expect deal(1) == deal(1)
  expect deal(1) != deal(2)
}

test "counting to the end beats him in any mood" {
  dealt = deal(each(seeds))
  for mood in Mood.all {
    var game = copy dealt
    while best_move(game, if game.turn == :you { to_the_end } else { mood.foresight })
        is some(move) {
      game.play(move)
    }

    expect game.leader() == :you
  }
}
