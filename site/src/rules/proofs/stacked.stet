// Why a stacked deal is a sure win.
part of stacked

// The first story is yours, or waits for your ending, and the others are too short to end.
spec fn is_in_the_bag(game: Game) -> Bool {
  game.stories[0].length == 4
    and (every i in 1..3 {
      game.stories[i].length <= 3 and game.stories[i].keeper is none
    })
    and (game.stories[0].keeper == :you
      or (game.stories[0].height == 3 and only_you_fit(game.hands)))
}

spec fn only_you_fit(hands: Hands) -> Bool {
  hands.yours.any(card => card.part == :ending and card.words.size == 3)
    and hands.his.all(card => card.part == :beginning or card.words.size > 3)
}

proof fn an_ending_has_three_words(card: Card) {
  claim card.part != :ending or card.words.size >= 3
}

proof fn stays_in_the_bag(game: Game, mover: Player, move: Move) {
  require is_in_the_bag(game) and game.turn == mover and game.allows(move)
  require mover == :anansi
    or game.stories[0].keeper == :you
    or (move.story == 0 and game.hands.yours[move.card].part == :ending)
  claim game.after(move) returns _
  claim is_in_the_bag(game.after(move))

  an_ending_has_three_words(game.hands.of(mover)[move.card])
}

proof fn the_bag_is_won(game: Game) {
  require is_in_the_bag(game)
  decreases cards_held(game)
  claim is_sure_win(game)

  place = game.hands.yours.find_where(card => card.part == :ending and card.words.size == 3) else 0
  landing = Move { card: place, story: 0 }
  is_waiting = game.stories[0].keeper is none
  if game.turn is some(mover) {
    move = if mover == :you and is_waiting {
      landing
    } else {
      a_best_move(game, mover, cards_held(game))
    }

    nobody_has_to_slip(game, mover)
    stays_in_the_bag(game, mover, move)
    the_bag_is_won(game.after(move))
    a_sure_win_is_sure(game, move)
  }
}

proof fn your_first_card_wins(game: Game) {
  require is_fresh(game) and only_you_fit(game.hands)
  require game.stories[0].length == 4 and every i in 1..3 { game.stories[i].length <= 3 }
  require game.hands.yours[0].part == :beginning and game.hands.yours[0].words.size == 1
  claim is_sure_win(game)

  move = Move { card: 0, story: 0 }
  the_bag_is_won(game.after(move))
  a_sure_win_is_sure(game, move)
}
