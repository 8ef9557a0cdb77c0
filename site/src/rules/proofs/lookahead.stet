// Why the search finds `true_lead`. A position stands for an Outlook, a move changes both alike,
// and no two positions share a key.
part of lookahead

spec fn Piece.kind(self) -> Int { kind_of(@part, @drop) }

spec fn is_held(piece: Piece, gone: u32) -> Bool { gone & piece.bit == 0 }

spec fn held_of_kind(hand: [Piece], gone: u32, kind: Int) -> Int {
  hand.count(piece => is_held(piece, gone) and piece.kind() == kind)
}

spec fn kinds_held(hand: [Piece], gone: u32) -> List<Int> {
  range_list(0, kind_count).map(kind => held_of_kind(hand, gone, kind))
}

spec fn held_count(hand: [Piece], gone: u32) -> Int { hand.count(piece => is_held(piece, gone)) }

spec fn cards_left(hands: [List<Piece>; 2], gone: u32) -> Int {
  held_count(hands[0], gone) + held_count(hands[1], gone)
}

// What a position stands for.
spec fn outlook_at(hands: [List<Piece>; 2], unplayed: Int, position: Position) -> Outlook {
  Outlook {
    mine: kinds_held(hands[Int(position.mover)], position.played),
    theirs: kinds_held(hands[1 - Int(position.mover)], position.played),
    heights: [position.heights[0], position.heights[1], position.heights[2]],
    turns: cards_left(hands, position.played) - unplayed,
  }
}

spec fn are_apart(a: Piece, b: Piece) -> Bool { a.bit & b.bit == 0 }

// Each piece has a card's drop, and a bit that no other has.
spec fn is_hand(hand: [Piece]) -> Bool {
  every piece in hand {
    1 <= piece.drop <= 8
      and piece.bit != 0
      and hand.count(other => not are_apart(piece, other)) == 1
  }
}

spec fn are_hands(hands: [List<Piece>; 2]) -> Bool {
  every player in 0..2 {
    is_hand(hands[player]) and every own in hands[player] {
      every other in hands[1 - player] { are_apart(own, other) }
    }
  }
}

spec fn has_key(position: Position) -> Bool {
  every height in position.heights { -height_limit < height < height_limit }
}

spec fn key_of(position: Position) -> Int {
  heights = position.heights
  (((Int(position.played) * 2 + Int(position.mover)) * 64 + 32 + heights[0]) * 64 + 32 + heights[1])
      * 64
    + 32
    + heights[2]
}

// All that the search remembers is true.
spec fn is_sound(search: Search) -> Bool {
  every position: Position {
    if has_key(position) and search.known.get(key_of(position)) is some(bounds) {
      bounds.least <= true_gain(outlook_at(search.hands, search.unplayed, position)) <= bounds.most
    }
  }
}

spec fn is_ready(search: Search, position: Position, turns: Int) -> Bool {
  left = cards_left(search.hands, position.played)
  are_hands(search.hands)
    and is_sound(search)
    and has_key(position)
    and turns >= 0
    and min(turns, left) == left - search.unplayed
}

// An answer between `floor` and `ceiling` is exact, and one beyond them is a bound.
spec fn is_told(truth: Int, answer: Int, floor: Int, ceiling: Int) -> Bool {
  (answer <= floor or truth >= answer) and (answer >= ceiling or truth <= answer)
}

spec fn is_no_better(
  outlook: Outlook,
  position: Position,
  piece: Piece,
  story: Int,
  best: Int?,
) -> Bool {
  if not is_held(piece, position.played) or not can_play(outlook, piece.kind(), story) {
    return true
  }

  best is some(found) and gain_of(outlook, piece.kind(), story) <= found
}

spec fn numbered(hand: [Card], first_bit: Int) -> List<Piece> {
  require 0 <= first_bit <= card_limit - hand.size

  range_list(0, hand.size).map(i => Piece {
    part: hand[i].part,
    drop: hand[i].words.size,
    bit: u32(1) << (first_bit + i),
  })
}

spec fn stand_for(found: [Piece], hand: [Card], first_bit: Int) -> Bool {
  0 <= first_bit <= card_limit - hand.size and is_permutation(found, numbered(hand, first_bit))
}

proof fn keys_differ(position: Position) {
  require has_key(position)
  claim every other: Position {
    if has_key(other) and key_of(other) == key_of(position) { other == position }
  }
}

proof fn bits_differ(a: Int, b: Int) {
  require 0 <= a < card_limit and 0 <= b < card_limit
  claim ((u32(1) << a) & (u32(1) << b) == 0) == (a != b)
}

proof fn pieces_match_hand(found: [Piece], hand: [Card], first_bit: Int) {
  require stand_for(found, hand, first_bit)
  claim is_hand(found)
  claim held_count(found, 0) == hand.size
  claim kinds_held(found, 0) == kinds_in(hand)

  in_order = numbered(hand, first_bit)
  prove every i, a in in_order {
    every j, b in in_order { are_apart(a, b) == (i != j) }
  } by {
    bits_differ(first_bit + i, first_bit + j)
  }

  prove every i, piece in in_order {
    in_order.count(other => not are_apart(piece, other)) == 1
  } by {
    prove in_order.without(i).count(other => not are_apart(piece, other)) == 0
  }

  prove is_hand(in_order)
  prove every kind in 0..kind_count { held_of_kind(in_order, 0, kind) == kinds_in(hand)[kind] }
  prove every kind in 0..kind_count {
    held_of_kind(in_order, 0, kind) == held_of_kind(found, 0, kind)
  }
}

proof fn starts_from_game(search: Search, position: Position, game: Game, turns: Int) {
  require stand_for(search.hands[0], game.hands.yours, 0)
  require stand_for(search.hands[1], game.hands.his, game.hands.yours.size)
  require search.unplayed == max(0, game.hands.yours.size + game.hands.his.size - turns)
  require search.known.is_empty() and position.played == 0 and turns >= 0
  require every i, story in game.stories {
    story.height < height_limit and position.heights[i] == signed_height(story)
  }

  claim is_ready(search, position, turns)
  claim outlook_at(search.hands, search.unplayed, position)
    == outlook_of(game, position.mover, turns)

  (yours, his) = (game.hands.yours, game.hands.his)
  pieces_match_hand(search.hands[0], yours, 0)
  pieces_match_hand(search.hands[1], his, yours.size)
  prove every i, a in numbered(yours, 0) {
    every j, b in numbered(his, yours.size) { are_apart(a, b) }
  } by {
    bits_differ(i, yours.size + j)
  }
}

proof fn gains_nothing_from_nothing(hands: [List<Piece>; 2], unplayed: Int, position: Position) {
  spec outlook = outlook_at(hands, unplayed, position)
  claim if cards_left(hands, position.played) == 0 { best_of(outlook, choice_count) is none }

  if cards_left(hands, position.played) == 0 {
    hand = hands[Int(position.mover)]
    prove held_count(hand, position.played) == 0
    tried_them_all(hands, unplayed, position, none)
  }
}

proof fn plays_if_it_fits(
  hands: [List<Piece>; 2],
  unplayed: Int,
  position: Position,
  place: Size,
  story: Size,
) {
  require are_hands(hands) and place < hands[Int(position.mover)].size and story < story_count

  spec piece = hands[Int(position.mover)][place]

  require is_held(piece, position.played) and has_key(position)

  claim can_play(outlook_at(hands, unplayed, position), piece.kind(), story)
    == piece.fits(position.heights[story])
}

proof fn leaves_others(hand: [Piece], gone: u32, piece: Piece) {
  require every other in hand { are_apart(piece, other) }
  claim held_count(hand, gone | piece.bit) == held_count(hand, gone)
  claim every kind in 0..kind_count {
    held_of_kind(hand, gone | piece.bit, kind) == held_of_kind(hand, gone, kind)
  }

  prove every other in hand { is_held(other, gone | piece.bit) == is_held(other, gone) }
}

proof fn takes_one(hand: [Piece], gone: u32, place: Size) {
  require is_hand(hand) and place < hand.size and is_held(hand[place], gone)

  spec piece = hand[place]
  claim held_count(hand, gone | piece.bit) == held_count(hand, gone) - 1
  claim every kind in 0..kind_count {
    held_of_kind(hand, gone | piece.bit, kind)
      == held_of_kind(hand, gone, kind) - if kind == piece.kind() { 1 } else { 0 }
  }

  prove not are_apart(piece, piece) and not is_held(piece, gone | piece.bit)
  prove hand.without(place).count(other => not are_apart(piece, other)) == 0
  leaves_others(hand.without(place), gone, piece)
}

proof fn moves_alike(
  hands: [List<Piece>; 2],
  unplayed: Int,
  position: Position,
  place: Size,
  story: Size,
) {
  require are_hands(hands) and place < hands[Int(position.mover)].size and story < story_count

  spec piece = hands[Int(position.mover)][place]
  spec outlook = outlook_at(hands, unplayed, position)

  require is_held(piece, position.played)
    and has_key(position)
    and can_play(outlook, piece.kind(), story)

  spec next = position.after(piece, story)
  claim has_key(next) and cards_left(hands, next.played) == cards_left(hands, position.played) - 1
  claim outlook_at(hands, unplayed, next) == played(outlook, piece.kind(), story)

  takes_one(hands[Int(position.mover)], position.played, place)
  leaves_others(hands[1 - Int(position.mover)], position.played, piece)
}

proof fn tried_them_all(hands: [List<Piece>; 2], unplayed: Int, position: Position, best: Int?) {
  spec outlook = outlook_at(hands, unplayed, position)

  require every piece in hands[Int(position.mover)] {
    every story in 0..story_count { is_no_better(outlook, position, piece, story, best) }
  }

  claim if best_of(outlook, choice_count) is some(truth) { best is some(found) and truth <= found }

  if best_of(outlook, choice_count) is not none {
    (kind, story) = best_choice(outlook, choice_count)
    prove held_of_kind(hands[Int(position.mover)], position.played, kind) > 0
    if hands[Int(position.mover)].first_where(
      piece => is_held(piece, position.played) and piece.kind() == kind
    ) is some(chosen) {
      prove is_no_better(outlook, position, chosen, story, best)
    }
  }
}
