// A whole game: three stories, two open hands, whose turn it is and who has won.
import ./card { Card }
import ./story { Player, Story }

pub const story_count = 3

// A card, by its place in the mover's hand, and the story that it goes on.
pub data Move { card: Size, story: Size }

pub data Hands { yours: List<Card>, his: List<Card> }

pub fn Hands.of(self, player: Player) -> edit List<Card> {
  if player == :you { @yours } else { @his }
}

pub type Lengths = List<Int>
  where it.size == story_count
    and it.all(length => length > 0)
    and it[0] != it[1]
    and it[1] != it[2]
    and it[0] != it[2]

pub type Game {
  pub readonly stories: List<Story>,
  pub readonly hands: Hands,
  // This is none once the game is over.
  pub readonly turn: Player?,
}
  claim @stories.size == story_count
  claim every a in 0..story_count {
    every b in 0..a { @stories[a].length != @stories[b].length }
  }
  // Nobody is left to move without a move, and the game only ends when neither player has one.
  claim match @turn {
    some(player) => can_move(@hands.of(player), @stories)
    none => not can_move(@hands.yours, @stories) and not can_move(@hands.his, @stories)
  }

// Anansi always lets his guest go first.
pub fn Game.new(lengths: Lengths, take hands: Hands) -> Game {
  claim result.hands == hands
  claim result.hands.of(:you) == hands.yours and result.hands.of(:anansi) == hands.his
  claim result.stories.map(story => story.length) == lengths
  claim every story in result.stories { story.cards.is_empty() }
  claim if can_move(hands.yours, result.stories) { result.turn == :you }

  stories = lengths.map(length => Story(length))
  turn = first_able(:you, hands, stories)
  Game { stories, hands, turn }
}

fn can_move(hand: [Card], stories: [Story]) -> Bool {
  claim result == any card in hand {
    any story in stories { story.takes(card) }
  }

  hand.any(card => stories.any(story => story.takes(card)))
}

// A player who has no move is passed over.
fn first_able(due: Player, hands: Hands, stories: [Story]) -> Player? {
  if can_move(hands.of(due), stories) { return due }
  if can_move(hands.of(due.other()), stories) { return due.other() }
  none
}

// Whoever has the turn may put any card of their own on any story that takes it.
pub fn Game.allows(self, move: Move) -> Bool {
  claim result
    == (@turn is some(mover)
      and @hands.of(mover).get(move.card) is some(card)
      and @stories.get(move.story) is some(story)
      and story.takes(card))

  player = @turn else return false
  hand = @hands.of(player)
  move.card < hand.size and move.story < story_count and @stories[move.story].takes(hand[move.card])
}

pub fn Game.moves(self) -> List<Move> {
  claim every move: Move { result.has(move) == @allows(move) }
  claim result.is_empty() == (@turn is none)

  player = @turn else return []
  var moves = List<Move>()
  for card in 0..@hands.of(player).size {
    for story in 0..story_count {
      if @allows(Move { card, story }) { moves.push(Move { card, story }) }
    }
  }

  // So there are no moves just when no story takes any card.
  prove every card, held in @hands.of(player) {
    every story, hanging in @stories { hanging.takes(held) == moves.has(Move { card, story }) }
  }

  moves
}

pub fn Game.play(edit self, move: Move) {
  require @allows(move)
  spec before = old self
  spec mover = before.turn else :you
  spec held = before.hands.of(mover)

  // The card goes from the mover's hand to the end of that story, and nothing else moves.
  claim @hands.of(mover) == held[..move.card] + held[move.card + 1..]
  claim @hands.of(mover.other()) == before.hands.of(mover.other())
  claim @stories[move.story].cards == before.stories[move.story].cards + [held[move.card]]
  claim @stories[move.story].length == before.stories[move.story].length
  claim every i in 0..story_count { i == move.story or @stories[i] == before.stories[i] }

  // The story drops one knot for each word that's printed on the card.
  claim @stories[move.story].height
    == before.stories[move.story].height - held[move.card].phrase().parts(' ').size

  // An ending wins the story for its player, and a story that is kept can never be taken away.
  claim if held[move.card].part == :ending { @stories[move.story].keeper == mover }
  claim every i in 0..story_count {
    before.stories[i].keeper is none or @stories[i] == before.stories[i]
  }

  // Landing a story scores one, and nothing else changes either score.
  claim @score(mover) == before.score(mover) + if held[move.card].part == :ending { 1 } else { 0 }
  claim @score(mover.other()) == before.score(mover.other())

  // Nobody loses a turn that they could have used.
  claim if can_move(@hands.of(mover.other()), @stories) { @turn == mover.other() }

  player = @turn else panic("the game is over")
  card = @hands.of(player).remove(move.card)
  @stories[move.story].add(card, player)
  @turn = first_able(player.other(), @hands, @stories)
}

pub fn Game.after(self, move: Move) -> Game {
  require @allows(move)

  var next = self
  next.play(move)
  next
}

pub fn Game.has_room_for(self, card: Card) -> Bool { @stories.any(story => story.takes(card)) }

// Whether a player holds an ending that would land a story from this height.
pub fn Game.has_ending(self, player: Player, height: Int) -> Bool {
  claim every story: Story {
    if story.height == height and not story.cards.is_empty() {
      result == any card in @hands.of(player) { card.part == :ending and story.takes(card) }
    }
  }

  @hands.of(player).any(card => card.part == :ending and card.drop() == height)
}

pub fn Game.score(self, player: Player) -> Int {
  claim result == @stories.map(story => story.keeper).count_of(player)

  @stories.count(story => story.keeper == player)
}

// Whoever has kept the most stories, or none for a tie. Unfinished stories count for nobody.
pub fn Game.leader(self) -> Player? {
  claim every player: Player {
    (result == player) == (@score(player) > @score(player.other()))
  }

  lead = @score(:you) - @score(:anansi)
  if lead > 0 { :you } else if lead < 0 { :anansi } else { none }
}
