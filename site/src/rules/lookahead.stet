// Counting ahead, quickly. It's proved to give the answers that best_play.stet defines.
import ./best_play {
  Outlook, best_choice, best_of, can_play, choice_count, gain_is_bounded, gain_of, kind_count,
  kind_of, kinds_in, no_choice_beats_best, outlook_of, passed, played, signed_height, true_gain,
  true_lead,
}
import ./card { Card, Part }
import ./game { Game, story_count }
import ./story { Player }

part proofs/lookahead

// More turns than any game has.
pub const to_the_end = 64

// A position is packed into one number, which has room for this many knots and cards.
const height_limit = 32
const card_limit = 32

// All that matters about a card when counting. `bit` marks it in a Position's `played`.
data Piece { part: Part, drop: Int, bit: u32 }

// A story that hasn't begun has its height negated.
data Position { heights: [Int; story_count], played: u32, mover: Player }

// What is known so far about how many more stories a position's mover will keep than the other.
data Bounds { least: Int = -story_count, most: Int = story_count }

// `hands` is in the order of Player's cases. `unplayed` is how many cards are left where it stops.
data Search { hands: [List<Piece>; 2], known: Map<Int, Bounds> = Map(), unplayed: ProofOnly<Int> }

// How many stories `player` will be ahead after `turns` more cards, if both play their best.
pub fn lead(game: Game, player: Player, turns: Int) -> Int {
  require game.stories.all(story => story.height < height_limit)
  require game.hands.yours.size + game.hands.his.size <= card_limit
  require turns >= 0
  claim result == true_lead(game, player, turns)

  so_far = game.score(player) - game.score(player.other())
  mover = game.turn else return so_far
  var search = Search {
    hands: [pieces(game.hands.yours, 0), pieces(game.hands.his, game.hands.yours.size)],
    unplayed: proof_only(max(0, game.hands.yours.size + game.hands.his.size - turns)),
  }

  var position = Position { heights: [0; story_count], played: 0, mover }
  for i, story in game.stories {
    position.heights[i] = if story.cards.is_empty() { -story.height } else { story.height }
  }

  proof starts_from_game(search, position, game, turns)
  proof gain_is_bounded(outlook_of(game, mover, turns))
  gain = search.gain(position, turns, -story_count, story_count)
  if mover == player { so_far + gain } else { so_far - gain }
}

// Endings come first, because trying the likeliest move first saves most of the search.
fn pieces(hand: [Card], first_bit: Int) -> List<Piece> {
  require 0 <= first_bit <= card_limit - hand.size
  claim stand_for(result, hand, first_bit)

  var found = List<Piece>()
  for i, card in hand {
    invariant found == numbered(hand[..i], first_bit)

    found.push(Piece { part: card.part, drop: card.drop(), bit: u32(1) << (first_bit + i) })
  }

  found.sorted_by(piece => -Int(piece.part))
}

fn Piece.fits(self, height: Int) -> Bool {
  match @part {
    :beginning => @drop < -height
    :middle => @drop < height
    :ending => @drop == height
  }
}

fn Position.passed(self) -> Position { Position { ..self, mover: @mover.other() } }

fn Position.after(self, piece: Piece, story: Size) -> Position {
  var next = Position { heights: @heights, played: @played | piece.bit, mover: @mover.other() }
  next.heights[story] = @heights[story].abs() - piece.drop
  next
}

// The turns that are left needn't be in the key, since they follow from the cards played.
fn Position.key(self) -> Int {
  claim result == key_of(self)

  var key = Int(@played) * 2 + Int(@mover)
  for height in @heights { key = key * 2 * height_limit + height_limit + height }
  key
}

// How many more of the remaining stories the mover keeps than the other player. This is an
// alpha-beta search, so an answer at or beyond `floor` or `ceiling` is only a bound.
fn Search.gain(edit self, position: Position, turns: Int, floor: Int, ceiling: Int) -> Int {
  proved require is_ready(self, position, turns) and floor < ceiling
  spec outlook = outlook_at((old self).hands, (old self).unplayed, position)
  claim is_told(true_gain(outlook), result, floor, ceiling)
  claim @hands == old @hands and @unplayed == old @unplayed and is_sound(self)

  if turns == 0 { return 0 }
  proof gain_is_bounded(outlook)
  key = position.key()
  var bounds = @known.get(key) else Bounds {}
  if bounds.least >= ceiling or bounds.least == bounds.most { return bounds.least }
  if bounds.most <= floor { return bounds.most }

  gain = match @gain_by_moving(position, turns, floor, ceiling) {
    some(best) => best
    none => -(@gain_by_moving(position.passed(), turns, -ceiling, -floor) else 0)
  }

  if gain > floor { bounds.least = gain }
  if gain < ceiling { bounds.most = gain }
  proof gains_nothing_from_nothing(@hands, @unplayed, position)
  prove passed(outlook) == outlook_at(@hands, @unplayed, position.passed())

  // No other position has this key, so all that's known of the others stays true.
  proof keys_differ(position)
  @known[key] = bounds
  gain
}

// This is none if the mover has no move.
fn Search.gain_by_moving(
  edit self,
  position: Position,
  turns: Int,
  floor: Int,
  ceiling: Int,
) -> Int? {
  proved require is_ready(self, position, turns) and floor < ceiling and turns > 0
  spec outlook = outlook_at((old self).hands, (old self).unplayed, position)
  spec held = (old self).hands[Int(position.mover)]
  claim match result {
    some(found) =>
      best_of(outlook, choice_count) is some(truth) and is_told(truth, found, floor, ceiling)
    none => best_of(outlook, choice_count) is none
  }

  claim @hands == old @hands and @unplayed == old @unplayed and is_sound(self)

  var best: Int? = none
  var assured = floor
  hand = Int(position.mover)
  for i in 0..@hands[hand].size {
    invariant @hands == old @hands and @unplayed == old @unplayed and is_sound(self)
    invariant assured == max(floor, best else floor) and assured < ceiling
    invariant assured == floor
      or (best_of(outlook, choice_count) is some(truth) and truth >= assured)
    invariant every j in 0..i {
      every tried in 0..story_count { is_no_better(outlook, position, held[j], tried, best) }
    }

    piece = @hands[hand][i]
    if position.played & piece.bit != 0 { continue }
    kept = if piece.part == :ending { 1 } else { 0 }
    for story, height in position.heights {
      invariant @hands == old @hands and @unplayed == old @unplayed and is_sound(self)
      invariant assured == max(floor, best else floor) and assured < ceiling
      invariant assured == floor
        or (best_of(outlook, choice_count) is some(truth) and truth >= assured)
      invariant every j in 0..i {
        every tried in 0..story_count { is_no_better(outlook, position, held[j], tried, best) }
      }

      invariant every tried in 0..story { is_no_better(outlook, position, piece, tried, best) }

      proof plays_if_it_fits(@hands, @unplayed, position, i, story)
      if not piece.fits(height) { continue }
      proof moves_alike(@hands, @unplayed, position, i, story)
      proof no_choice_beats_best(outlook, choice_count, piece.kind(), story)
      gain = kept - @gain(position.after(piece, story), turns - 1, kept - ceiling, kept - assured)
      best = max(best else gain, gain)
      assured = max(assured, gain)
      if assured >= ceiling { return best }
    }
  }

  proof tried_them_all(@hands, @unplayed, position, best)
  best
}
