// What you can still hope for in a game, and the move that Aso hints at.
import ./best_play { a_best_move, cards_held, is_sure_win, nobody_has_to_slip, true_lead }
import ./card { Card }
import ./game { Game, Hands, Move }
import ./lookahead { lead, to_the_end }
import ./story { Player }
import ./tactics { best_among, best_move }

part proofs/chances

pub type Chances = sure_win | possible_win | sure_tie | neither

// The first of the Chances that fits the game as it stands.
pub fn your_chances(game: Game) -> Chances {
  require fits_in_memory(game)
  claim (result == :sure_win) == is_sure_win(game)
  claim (result is :sure_win | :possible_win) == is_winnable(game)
  claim (result == :sure_tie)
    == (not is_winnable(game) and true_lead(game, :you, cards_held(game)) == 0)

  proof a_sure_win_is_winnable(game)
  sure_lead = lead(game, :you, to_the_end)
  if sure_lead > 0 { return :sure_win }
  var dead_ends = Set<Standing>()
  if finds_win(game, edit dead_ends) { return :possible_win }
  if sure_lead == 0 { :sure_tie } else { :neither }
}

// Whether a win is still possible, and won't be after this move.
fn gives_up_win(game: Game, move: Move) -> Bool {
  require fits_in_memory(game) and game.allows(move)
  claim result == (is_winnable(game) and not is_winnable(game.after(move)))

  var dead_ends = Set<Standing>()
  not finds_win(game.after(move), edit dead_ends) and finds_win(game, edit dead_ends)
}

// Aso's move, your chances before it, and whether it gives up a win that's still possible. They
// come together, since finding that no win is left is too slow to do twice.
pub data Hint { move: Move, chances: Chances, gives_up_win: Bool }

// One of your safest moves, and if there's a choice, one after which you can still win.
pub fn asos_hint(game: Game) -> Hint {
  require fits_in_memory(game) and game.turn == :you
  claim result.chances == your_chances(game)
  claim result.gives_up_win == (is_winnable(game) and not is_winnable(game.after(result.move)))
  claim is_safest(game, result.move)
  claim every move: Move {
    if is_safest(game, move) and is_winnable(game.after(move)) {
      is_winnable(game.after(result.move))
    }
  }

  // She only chooses otherwise than legendary Anansi would in order to save a win.
  claim if best_move(game, to_the_end) is some(usual) and result.move != usual {
    is_winnable(game.after(result.move)) and not is_winnable(game.after(usual))
  }

  // Following her never loses you a sure win.
  claim if is_sure_win(game) { is_sure_win(game.after(result.move)) }

  chances = your_chances(game)
  usual = best_move(game, to_the_end) else panic("whoever has the turn has a move")
  prove is_safest(game, usual)
  if chances != :possible_win or not gives_up_win(game, usual) {
    proof a_sure_win_is_winnable(game.after(usual))
    return Hint { move: usual, chances, gives_up_win: false }
  }

  match best_among(game, :you, safest_hopes(game), to_the_end) {
    some(move) => Hint { move, chances, gives_up_win: false }
    none => Hint { move: usual, chances, gives_up_win: true }
  }
}

// The safest moves after which you can still win.
fn safest_hopes(game: Game) -> List<Move> {
  require fits_in_memory(game) and game.turn == :you
  claim every move: Move {
    result.has(move) == (is_safest(game, move) and is_winnable(game.after(move)))
  }

  safety = lead(game, :you, to_the_end)
  var hopes = List<Move>(), dead_ends = Set<Standing>()
  moves = game.moves()
  for i, move in moves {
    invariant every tried: Move {
      hopes.has(tried)
        == (moves[..i].has(tried) and is_safest(game, tried) and is_winnable(game.after(tried)))
    }

    next = game.after(move)
    if lead(next, :you, to_the_end - 1) == safety and finds_win(next, edit dead_ends) {
      hopes.push(move)
    }
  }

  hopes
}

// Whether a move leaves you as many stories ahead as any could, against his best replies.
spec fn is_safest(game: Game, move: Move) -> Bool {
  game.allows(move)
    and game.after(move) returns _
    and true_lead(game.after(move), :you, cards_held(game) - 1)
      == true_lead(game, :you, cards_held(game))
}

// The proof has to know that no story can outgrow its list of cards.
fn fits_in_memory(game: Game) -> Bool { game.stories.all(story => story.length <= u32.max_value()) }

// Whether some legal play by both of you ends in your win.
spec fn is_winnable(game: Game) -> Bool {
  decreases cards_held(game)

  if game.turn is none { return game.leader() == :you }
  any move: Move {
    game.allows(move) and game.after(move) returns _ and is_winnable(game.after(move))
  }
}

// A game without the words on its threads, so that many orders of play come to the same one.
data Standing { turn: Player?, hands: Hands, stories: List<Progress> }
data Progress { height: Int, has_begun: Bool, keeper: Player? }

fn standing_of(game: Game) -> Standing {
  stories = game.stories.map(story => Progress {
    height: story.height,
    has_begun: not story.cards.is_empty(),
    keeper: story.keeper,
  })

  Standing { turn: game.turn, hands: game.hands, stories }
}

// Tries every move, but never goes down the same dead end twice.
fn finds_win(game: Game, edit dead_ends: Set<Standing>) -> Bool {
  proved require fits_in_memory(game) and are_dead(dead_ends)
  claim result == is_winnable(game) and are_dead(dead_ends)

  if game.turn is none { return game.leader() == :you }
  standing = standing_of(game)
  if dead_ends.has(standing) { return false }
  moves = game.moves()
  for i, move in moves {
    invariant are_dead(dead_ends)
    invariant every j in 0..i { not is_winnable(game.after(moves[j])) }

    if finds_win(game.after(move), edit dead_ends) { return true }
  }

  prove not is_winnable(game)
  prove every other: Game {
    if standing_of(other) == standing { not is_winnable(other) }
  } by {
    words_dont_matter(other, game)
  }

  _ = dead_ends.add(standing)
  false
}
