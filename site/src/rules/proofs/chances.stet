// Why `finds_win` may skip a dead end: games that have one Standing can be won alike.
part of chances

spec fn are_dead(dead_ends: Set<Standing>) -> Bool {
  every game: Game {
    if dead_ends.has(standing_of(game)) { not is_winnable(game) }
  }
}

proof fn a_move_returns(game: Game, move: Move) {
  require fits_in_memory(game) and game.allows(move)
  claim game.after(move) returns _
}

proof fn moves_alike(a: Game, b: Game, move: Move) {
  require standing_of(a) == standing_of(b) and a.allows(move)
  claim b.allows(move) and standing_of(a.after(move)) == standing_of(b.after(move))

  prove every i in 0..3 { standing_of(a).stories[i] == standing_of(b).stories[i] }
  prove b.allows(move)

  (next_a, next_b) = (a.after(move), b.after(move))
  prove next_a.hands == next_b.hands
  prove standing_of(next_a).stories == standing_of(next_b).stories
  prove every card: Card {
    every i in 0..3 {
      next_a.stories[i].takes(card) == next_b.stories[i].takes(card)
    }
  }

  prove next_a.turn == next_b.turn
}

proof fn words_dont_matter(a: Game, b: Game) {
  require fits_in_memory(b)
  decreases cards_held(a)
  claim if standing_of(a) == standing_of(b) and is_winnable(a) { is_winnable(b) }

  if standing_of(a) == standing_of(b) {
    prove every move: Move {
      if a.allows(move) and a.after(move) returns _ and is_winnable(a.after(move)) {
        is_winnable(b)
      }
    } by {
      if a.allows(move) and a.after(move) returns _ {
        a_move_returns(b, move)
        moves_alike(a, b, move)
        words_dont_matter(a.after(move), b.after(move))
      }
    }
  }
}

proof fn a_sure_win_is_winnable(game: Game) {
  require fits_in_memory(game)
  decreases cards_held(game)
  claim if is_sure_win(game) { is_winnable(game) }

  if game.turn is some(mover) {
    nobody_has_to_slip(game, mover)
    a_move_returns(game, a_best_move(game, mover, cards_held(game)))
    a_sure_win_is_winnable(game.after(a_best_move(game, mover, cards_held(game))))
  }
}
