import ./card { Part }
import ./lookahead { to_the_end }

test "each player gets two beginnings, four middles and four endings, and no card comes twice" {
  game = deal(u32(each(0..8)))
  for hand in [game.hands.yours, game.hands.his] {
    expect Part.all.map(part => hand.count(card => card.part == part)) == [2, 4, 4]
  }

  expect Set.of((game.hands.yours + game.hands.his).map(card => card.phrase())).size == 20
  expect game.stories.all(story => 13 <= story.length <= 18 and story.cards.is_empty())
  expect game.turn == :you
}

test "a seed gives its own deal, every time" {
  expect deal(1) == deal(1)
  expect deal(1) != deal(2)
}

test "counting to the end beats him in any mood" {
  dealt = deal(u32(each(0..12)))
  for mood in Mood.all {
    var game = copy dealt
    while best_move(game, if game.turn == :you { to_the_end } else { mood.foresight })
        is some(move) {
      game.play(move)
    }

    expect game.leader() == :you
  }
}
