// What a game comes to when both players play their best. Nothing here is ever run.
import ./card { Card, Part }
import ./game { Game, Move }
import ./story { Player, Story }

// Cards of one part and one length play alike, so a hand is just how many it has of each kind.
pub const kind_count = 24

// A choice is a kind and a story, and is numbered `3 * kind + story`.
pub const choice_count = 72

// There are eight kinds of each part, so a kind's drop is `kind % 8 + 1`.
pub spec fn kind_of(part: Part, drop: Int) -> Int {
  match part {
    :beginning => drop - 1
    :middle => drop + 7
    :ending => drop + 15
  }
}

// A game as its mover sees it. A story that hasn't begun has its height negated.
pub spec data Outlook { mine: List<Int>, theirs: List<Int>, heights: List<Int>, turns: Int }

pub spec fn can_play(outlook: Outlook, kind: Int, story: Int) -> Bool {
  if not (0 <= kind < kind_count and 0 <= story < 3) { return false }
  if outlook.mine.size != kind_count or outlook.heights.size != 3 { return false }
  (drop, height) = (kind % 8 + 1, outlook.heights[story])
  outlook.mine[kind] > 0
    and if kind < 8 { drop < -height } else if kind < 16 { drop < height } else { drop == height }
}

pub spec fn played(outlook: Outlook, kind: Int, story: Int) -> Outlook {
  require can_play(outlook, kind, story)

  Outlook {
    mine: outlook.theirs,
    theirs: outlook.mine.with_item_at(kind, outlook.mine[kind] - 1),
    heights: outlook.heights.with_item_at(story, outlook.heights[story].abs() - (kind % 8 + 1)),
    turns: outlook.turns - 1,
  }
}

pub spec fn passed(outlook: Outlook) -> Outlook {
  Outlook { ..outlook, mine: outlook.theirs, theirs: outlook.mine }
}

// How many more of the remaining stories the mover keeps than the other player.
pub spec fn true_gain(outlook: Outlook) -> Int {
  decreases (max(outlook.turns, 0), choice_count + 2)

  if outlook.turns <= 0 { return 0 }
  best_of(outlook, choice_count) else -(best_of(passed(outlook), choice_count) else 0)
}

// The same, if the mover starts with this choice.
pub spec fn gain_of(outlook: Outlook, kind: Int, story: Int) -> Int {
  decreases (max(outlook.turns, 0), 0)

  if outlook.turns <= 0 or not can_play(outlook, kind, story) { return 0 }
  (if kind >= 16 { 1 } else { 0 }) - true_gain(played(outlook, kind, story))
}

// The most that's gained by one of the first `choices` pairs of a kind and a story.
pub spec fn best_of(outlook: Outlook, choices: Int) -> Int? {
  require 0 <= choices <= choice_count
  decreases (max(outlook.turns, 0), choices + 1)

  if choices == 0 { return none }
  (kind, story) = ((choices - 1) / 3, (choices - 1) % 3)
  earlier = best_of(outlook, choices - 1)
  if not can_play(outlook, kind, story) { return earlier }
  gain = gain_of(outlook, kind, story)
  max(earlier else gain, gain)
}

pub proof fn no_choice_beats_best(outlook: Outlook, choices: Int, kind: Int, story: Int) {
  require can_play(outlook, kind, story) and 3 * kind + story < choices <= choice_count
  claim best_of(outlook, choices) is some(best) and gain_of(outlook, kind, story) <= best

  if 3 * kind + story < choices - 1 { no_choice_beats_best(outlook, choices - 1, kind, story) }
}

// A kind and a story that gain the most.
pub spec fn best_choice(outlook: Outlook, choices: Int) -> (Int, Int) {
  require 0 <= choices <= choice_count
  claim if best_of(outlook, choices) is some(best) {
    can_play(outlook, result.0, result.1) and gain_of(outlook, result.0, result.1) == best
  }

  if choices == 0 { return (0, 0) }
  if best_of(outlook, choices) == best_of(outlook, choices - 1) {
    return best_choice(outlook, choices - 1)
  }

  ((choices - 1) / 3, (choices - 1) % 3)
}

// Nobody gains more stories than are still hanging.
pub proof fn gain_is_bounded(outlook: Outlook) {
  decreases max(outlook.turns, 0)
  claim true_gain(outlook).abs() <= outlook.heights.count(height => height != 0)

  mover = if best_of(outlook, choice_count) is none { passed(outlook) } else { outlook }
  if outlook.turns > 0 and best_of(mover, choice_count) is not none {
    (kind, story) = best_choice(mover, choice_count)
    gain_is_bounded(played(mover, kind, story))
  }
}

pub spec fn kinds_in(hand: [Card]) -> List<Int> {
  range_list(0, kind_count)
    .map(kind => hand.count(card => kind_of(card.part, card.words.size) == kind))
}

pub spec fn signed_height(story: Story) -> Int {
  if story.cards.is_empty() { -story.height } else { story.height }
}

pub spec fn outlook_of(game: Game, mover: Player, turns: Int) -> Outlook {
  Outlook {
    mine: kinds_in(game.hands.of(mover)),
    theirs: kinds_in(game.hands.of(mover.other())),
    heights: game.stories.map(story => signed_height(story)),
    turns: min(turns, cards_held(game)),
  }
}

// How many stories `player` will be ahead after `turns` more cards.
pub spec fn true_lead(game: Game, player: Player, turns: Int) -> Int {
  so_far = game.score(player) - game.score(player.other())
  mover = game.turn else return so_far
  gain = true_gain(outlook_of(game, mover, turns))
  if mover == player { so_far + gain } else { so_far - gain }
}

proof fn plays_if_taken(game: Game, mover: Player, turns: Int, move: Move) {
  require move.card < game.hands.of(mover).size and move.story < 3

  spec card = game.hands.of(mover)[move.card]
  claim can_play(outlook_of(game, mover, turns), kind_of(card.part, card.words.size), move.story)
    == game.stories[move.story].takes(card)
}

// A move that's as good as any.
pub spec fn a_best_move(game: Game, mover: Player, turns: Int) -> Move {
  spec outlook = outlook_of(game, mover, turns)
  claim if best_of(outlook, choice_count) is some(best) {
    game.hands.of(mover).get(result.card) is some(card)
      and result.story < 3
      and game.stories[result.story].takes(card)
      and best == gain_of(outlook, kind_of(card.part, card.words.size), result.story)
  }

  if best_of(outlook_of(game, mover, turns), choice_count) is none {
    return Move { card: 0, story: 0 }
  }

  (kind, story) = best_choice(outlook_of(game, mover, turns), choice_count)
  place =
    game.hands.of(mover).find_where(card => kind_of(card.part, card.words.size) == kind) else 0
  proof plays_if_taken(game, mover, turns, Move { card: place, story })
  Move { card: place, story }
}

proof fn has_best_if_able(game: Game, mover: Player, turns: Int) {
  claim (best_of(outlook_of(game, mover, turns), choice_count) is not none)
    == game.hands.of(mover).any(card => game.stories.any(story => story.takes(card)))

  outlook = outlook_of(game, mover, turns)
  hand = game.hands.of(mover)
  if best_of(outlook, choice_count) is not none {
    move = a_best_move(game, mover, turns)
    prove game.stories[move.story].takes(hand[move.card])
  } else {
    prove every place, card in hand {
      every i, story in game.stories { not story.takes(card) }
    } by {
      plays_if_taken(game, mover, turns, Move { card: place, story: i })
      if story.takes(card) {
        no_choice_beats_best(outlook, choice_count, kind_of(card.part, card.words.size), i)
      }
    }
  }
}

proof fn lead_after(game: Game, mover: Player, turns: Int, move: Move, next: Game) {
  require game.turn == mover and game.allows(move) and turns > 0
  require game.after(move) returns _
  require game.after(move) == next

  spec card = game.hands.of(mover)[move.card]
  spec kind = kind_of(card.part, card.words.size)
  claim true_lead(next, mover, turns - 1)
    == game.score(mover)
      - game.score(mover.other())
      + gain_of(outlook_of(game, mover, turns), kind, move.story)

  plays_if_taken(game, mover, turns, move)
  expected = played(outlook_of(game, mover, turns), kind, move.story)
  found = outlook_of(next, mover.other(), turns - 1)
  prove expected.theirs == found.theirs
  prove expected.heights == found.heights
  prove expected == found
  has_best_if_able(next, mover, turns - 1)
  has_best_if_able(next, mover.other(), turns - 1)
  prove passed(found) == outlook_of(next, mover, turns - 1)
}

// These two say that `true_lead` is what trying every move of the real game would give.
pub proof fn no_move_does_better(game: Game, mover: Player, turns: Int, move: Move) {
  require game.turn == mover and game.allows(move) and turns > 0
  claim if game.after(move) returns next {
    true_lead(next, mover, turns - 1) <= true_lead(game, mover, turns)
  }

  if game.after(move) returns next {
    card = game.hands.of(mover)[move.card]
    plays_if_taken(game, mover, turns, move)
    lead_after(game, mover, turns, move, next)
    no_choice_beats_best(
      outlook_of(game, mover, turns),
      choice_count,
      kind_of(card.part, card.words.size),
      move.story,
    )
  }
}

pub proof fn one_move_does_as_well(game: Game, mover: Player, turns: Int) {
  require game.turn == mover and turns > 0

  spec move = a_best_move(game, mover, turns)
  claim game.allows(move)
  claim if game.after(move) returns next {
    true_lead(next, mover, turns - 1) == true_lead(game, mover, turns)
  }

  has_best_if_able(game, mover, turns)
  if game.after(move) returns next { lead_after(game, mover, turns, move, next) }
}

pub spec fn is_sure_win(game: Game) -> Bool { true_lead(game, :you, cards_held(game)) > 0 }

pub spec fn cards_held(game: Game) -> Int { game.hands.yours.size + game.hands.his.size }

// A sure win is what it sounds like. Once the game is over, you have won. Until then, no move of
// Anansi's takes it away, and no move of yours creates it.
pub proof fn a_sure_win_is_sure(game: Game, move: Move) {
  claim if game.turn is none { is_sure_win(game) == (game.leader() == :you) }
  claim if game.allows(move) {
    if game.after(move) returns next {
      is_sure_win(next) == is_sure_win(game) or is_sure_win(next) == (game.turn == :anansi)
    }
  }

  if game.turn is some(mover) and game.allows(move) {
    no_move_does_better(game, mover, cards_held(game), move)
  }
}

// You can always keep a sure win, and Anansi can always deny you one that you don't have.
pub proof fn nobody_has_to_slip(game: Game, mover: Player) {
  require game.turn == mover

  spec move = a_best_move(game, mover, cards_held(game))
  claim game.allows(move)
  claim if game.after(move) returns next { is_sure_win(next) == is_sure_win(game) }

  one_move_does_as_well(game, mover, cards_held(game))
}
