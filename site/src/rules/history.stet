// A game with the moves that led to it, so that they can be taken back or written down.
import ./card { Card }
import ./deal { deal }
import ./game { Game, Move }
import ./tactics { can_force_win }

data Turn { before: Game, move: Move }

pub type History { pub readonly seed: u32, pub readonly game: Game, turns: List<Turn> }
  // Every game here was really reached: the first was dealt, and a legal move led to each other.
  claim game_at(@turns, @game, 0) == deal(@seed)
  claim every i, turn in @turns {
    turn.before.allows(turn.move) and turn.before.after(turn.move) == game_at(@turns, @game, i + 1)
  }

// The game as it stood once this many of the turns had been played.
spec fn game_at(turns: [Turn], now: Game, played: Int) -> Game {
  if 0 <= played < turns.size { turns[played].before } else { now }
}

pub fn History.new(seed: u32) -> History {
  claim result.seed == seed and not result.has_begun()

  History { seed, game: deal(seed), turns: [] }
}

pub fn History.play(edit self, move: Move) {
  require @game.allows(move)
  claim @game == (old @game).after(move)
  claim @seed == old @seed and @turns == old @turns + [Turn { before: old @game, move }]

  @turns.push(Turn { before: @game, move })
  @game.play(move)
}

pub fn History.has_begun(self) -> Bool { not @turns.is_empty() }

// Goes back to just before your last card, which takes back Anansi's replies too.
pub fn History.take_back(edit self) {
  spec played = old @turns
  claim @seed == old @seed and @turns.is_prefix_of(played)
  claim if played.any(turn => turn.before.turn == :you) {
    @turns.size < played.size
      and @game == played[@turns.size].before
      and @game.turn == :you
      and every i in @turns.size + 1..played.size { played[i].before.turn == :anansi }
  } else {
    self == old self
  }

  if @turns.find_last_where(turn => turn.before.turn == :you) is some(last) { @rewind_to(last) }
}

// The last turn on which you had a sure win and let it go, unless you have one now.
fn History.slip(self) -> Size? {
  if can_force_win(@game) { return none }
  @turns.find_last_where(turn => can_force_win(turn.before))
}

// That turn was yours, since a win that Anansi could undo wouldn't have been sure.
pub fn History.slipped_card(self) -> Card? {
  turn = @turns[try @slip()]
  turn.before.hands.yours[turn.move.card]
}

pub fn History.return_to_slip(edit self) {
  claim @seed == old @seed and @turns.is_prefix_of(old @turns)

  if @slip() is some(turn) { @rewind_to(turn) }
}

fn History.rewind_to(edit self, turn: Size) {
  @game = @turns[turn].before
  @turns.truncate(turn)
}

// Each move is a digit for the card's place in its hand, and a letter for the story, as in "0c2a".
pub fn History.notation(self) -> Text {
  @turns.map(turn => "{turn.move.card}{["a", "b", "c"][turn.move.story]}").join("")
}

// Anyone can write a notation, so it's only followed as far as it keeps to the rules.
pub fn History.replay(seed: u32, notation: Str) -> History {
  var history = History(seed)
  for pair in notation.bytes.chunks(2) {
    move = read_move(pair) else break
    if not history.game.allows(move) { break }
    history.play(move)
  }

  history
}

fn read_move(pair: [u8]) -> Move? {
  [digit, letter] = pair else return none
  if digit is not '0'..='9' or letter is not 'a'..='c' { return none }
  Move { card: digit - '0', story: letter - 'a' }
}
