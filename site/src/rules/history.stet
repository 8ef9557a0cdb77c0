// A game with the moves that led to it, so that they can be taken back or written down.
import ./best_play { a_sure_win_is_sure, is_sure_win }
import ./card { Card }
import ./deal { Deal }
import ./game { Game, Move }
import ./story { Player }
import ./tactics { can_force_win }

data Turn { before: Game, move: Move }

pub type History { pub readonly deal: Deal, pub readonly game: Game, turns: List<Turn> }
  // Every game here was really reached: the first was dealt, and a legal move led to each other.
  claim game_at(@turns, @game, 0) == @deal.game() and is_sure_win(game_at(@turns, @game, 0))
  claim game_at(@turns, @game, 0).turn == :you
  claim every i, turn in @turns {
    turn.before.allows(turn.move)
      and turn.before.after(turn.move) returns _
      and turn.before.after(turn.move) == game_at(@turns, @game, i + 1)
  }
  // A notation has just one digit for a card's place.
  claim every i in 0..=@turns.size {
    every player: Player { game_at(@turns, @game, i).hands.of(player).size <= 10 }
  }

// The game as it stood once this many of the turns had been played.
spec fn game_at(turns: [Turn], now: Game, played: Int) -> Game {
  if 0 <= played < turns.size { turns[played].before } else { now }
}

pub fn History.new(deal: Deal) -> History {
  claim result.deal == deal and not result.has_begun()

  History { deal, game: deal.game(), turns: [] }
}

pub fn History.play(edit self, move: Move) {
  require @game.allows(move)
  claim @game == (old @game).after(move)
  claim @deal == old @deal and @turns == old @turns + [Turn { before: old @game, move }]

  @turns.push(Turn { before: @game, move })
  @game.play(move)
}

pub fn History.has_begun(self) -> Bool {
  // The page offers Take back by this, so it's true just when there's a card of yours to take back.
  claim result == @turns.any(turn => turn.before.turn == :you)

  not @turns.is_empty()
}

// Goes back to just before your last card, which takes back Anansi's replies too.
pub fn History.take_back(edit self) {
  spec played = old @turns
  claim @deal == old @deal and @turns.is_prefix_of(played)
  claim if played.any(turn => turn.before.turn == :you) {
    @turns.size < played.size
      and @game == played[@turns.size].before
      and @game.turn == :you
      and every i in @turns.size + 1..played.size { played[i].before.turn == :anansi }
  } else {
    self == old self
  }

  if @turns.find_last_where(turn => turn.before.turn == :you) is some(last) { @rewind_to(last) }
}

// The last turn on which you had a sure win and let it go, unless you have one now.
fn History.slip(self) -> Size? {
  claim (result is none) == is_sure_win(@game)
  claim if result is some(slip) { is_slip(self, slip) }

  if can_force_win(@game) { return none }
  for i, turn in reverse @turns {
    // You have had no sure win since. The deal was one, so this stops there at the latest.
    invariant every later in i..=@turns.size { not is_sure_win(game_at(@turns, @game, later)) }

    proof a_sure_win_is_sure(turn.before, turn.move)
    if can_force_win(turn.before) { return i }
  }

  none
}

// That turn was yours, since a win that Anansi could undo wouldn't have been sure.
spec fn is_slip(history: History, slip: Int) -> Bool {
  History { turns, game, .. } = history
  0 <= slip < turns.size
    and turns[slip].before.turn == :you
    and is_sure_win(turns[slip].before)
    and every later in slip + 1..=turns.size { not is_sure_win(game_at(turns, game, later)) }
}

// The card that let your sure win go, and the story that you put it on.
pub fn History.slipped_move(self) -> (Card, Size)? {
  claim (result is none) == is_sure_win(@game)
  claim every slip, turn in @turns {
    if is_slip(self, slip) {
      result is some((card, story))
        and turn.before.hands.yours.get(turn.move.card) == card
        and story == turn.move.story
    }
  }

  turn = @turns[try @slip()]
  (turn.before.hands.yours[turn.move.card], turn.move.story)
}

pub fn History.return_to_slip(edit self) {
  claim @deal == old @deal and @turns.is_prefix_of(old @turns)
  claim is_sure_win(@game)
  claim if is_sure_win(old @game) { self == old self } else { is_slip(old self, @turns.size) }

  if @slip() is some(turn) { @rewind_to(turn) }
}

fn History.rewind_to(edit self, turn: Size) {
  @game = @turns[turn].before
  @turns.truncate(turn)
}

// Each move is a digit for the card's place in its hand, and a letter for the story, as in "0c2a".
pub fn History.notation(self) -> Text {
  claim spells(result, @turns)

  var notation = ""
  for turn in @turns {
    notation.push(u8('0' + turn.move.card))
    notation.push(u8('a' + turn.move.story))
  }

  notation
}

spec fn spells(notation: [u8], turns: [Turn]) -> Bool {
  notation.size == 2 * turns.size and starts_with_turns(notation, turns)
}

spec fn starts_with_turns(notation: [u8], turns: [Turn]) -> Bool {
  notation.size >= 2 * turns.size and every i, turn in turns { spells_move(notation, i, turn.move) }
}

spec fn spells_move(notation: [u8], turn: Int, move: Move) -> Bool {
  0 <= turn
    and 2 * turn + 1 < notation.size
    and notation[2 * turn] == '0' + move.card
    and notation[2 * turn + 1] == 'a' + move.story
}

// Anyone can write a notation, so it's only followed as far as it keeps to the rules.
pub fn History.replay(deal: Deal, notation: Str) -> History {
  claim result.deal == deal and follows(result, notation)

  var history = History(deal)
  while read_move(notation, history.turns.size) is some(move) and history.game.allows(move) {
    invariant history.deal == deal and starts_with_turns(notation, history.turns)

    history.play(move)
  }

  history
}

// The history has the notation's first moves, and no legal one comes next.
spec fn follows(history: History, notation: [u8]) -> Bool {
  if not starts_with_turns(notation, history.turns) { return false }
  every move: Move {
    not (spells_move(notation, history.turns.size, move) and history.game.allows(move))
  }
}

fn read_move(notation: [u8], turn: Size) -> Move? {
  claim every move: Move {
    (result == move) == (move.card < 10 and move.story < 3 and spells_move(notation, turn, move))
  }

  (digit, letter) = (try notation.get(2 * turn), try notation.get(2 * turn + 1))
  if digit is not '0'..='9' or letter is not 'a'..='c' { return none }
  Move { card: digit - '0', story: letter - 'a' }
}

// Replaying a history's notation, as a reload does, gives back the same game and the same turns.
pub proof fn replays_exactly(history: History) {
  claim if History.replay(history.deal, history.notation()) returns replayed { replayed == history }

  if History.replay(history.deal, history.notation()) returns replayed {
    only_one_follows(history, replayed, history.notation())
  }
}

proof fn only_one_follows(written: History, replayed: History, notation: [u8]) {
  require spells(notation, written.turns)
  require replayed.deal == written.deal and follows(replayed, notation)
  claim replayed == written

  played = replayed.turns.size
  same_moves_same_games(replayed, written, played)
}

proof fn same_moves_same_games(a: History, b: History, played: Int) {
  require a.deal == b.deal
  require 0 <= played <= min(a.turns.size, b.turns.size)
  require every i in 0..played { a.turns[i].move == b.turns[i].move }
  claim every i in 0..played { a.turns[i] == b.turns[i] }
  claim game_at(a.turns, a.game, played) == game_at(b.turns, b.game, played)

  if played > 0 { same_moves_same_games(a, b, played - 1) }
}
