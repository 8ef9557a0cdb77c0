// One story on its knotted thread, and which cards it will take.
import ./card { Card }

pub type Player = you | anansi

pub fn Player.other(self) -> Player {
  claim result != self

  if self == :you { :anansi } else { :you }
}

// Why a card can't go on a story.
pub type Misfit =
  | already_kept
  | not_begun
  | already_begun
  | below_ground
  | needs_ending
  | falls_short

pub type Story {
  pub readonly length: Int,
  // How many knots are left between the story and the ground.
  pub readonly height: Int,
  pub readonly cards: List<Card>,
  pub readonly keeper: Player?,
}
  // It has dropped one knot for every word, and is never below the ground.
  claim @height == @length - @cards.sum(card => card.words.size)
  claim @height >= 0
  // The first card is the only beginning, and nothing follows an ending.
  claim every i in 0..@cards.size { (@cards[i].part == :beginning) == (i == 0) }
  claim every i in 0..@cards.size - 1 { @cards[i].part != :ending }
  // Being on the ground, having an ending and being kept always go together.
  claim (@height == 0) == (@cards.size > 0 and @cards[@cards.size - 1].part == :ending)
  claim (@height == 0) == (@keeper is not none)

pub fn Story.new(length: Int) -> Story {
  require length > 0

  Story { length, height: length, cards: [], keeper: none }
}

pub fn Story.misfit(self, card: Card) -> Misfit? {
  // Anansi gives this as his reason, so it has to be true.
  claim match result {
    some(:already_kept) => @height == 0
    some(:not_begun) => @height == @length and card.part != :beginning
    some(:already_begun) => not @cards.is_empty() and card.part == :beginning
    some(:below_ground) => @height - card.words.size < 0
    some(:needs_ending) => @height - card.words.size == 0 and card.part != :ending
    some(:falls_short) => @height - card.words.size > 0 and card.part == :ending
    none => true
  }

  if @keeper is not none { return :already_kept }
  if @cards.is_empty() and card.part != :beginning { return :not_begun }
  if not @cards.is_empty() and card.part == :beginning { return :already_begun }
  if card.drop() > @height { return :below_ground }
  if card.drop() == @height and card.part != :ending { return :needs_ending }
  if card.drop() < @height and card.part == :ending { return :falls_short }
  none
}

pub fn Story.takes(self, card: Card) -> Bool {
  claim result == match card.part {
    :beginning => @cards.is_empty() and card.words.size < @height
    :middle => not @cards.is_empty() and card.words.size < @height
    :ending => not @cards.is_empty() and card.words.size == @height
  }

  @misfit(card) is none
}

pub fn Story.add(edit self, card: Card, player: Player) {
  require @takes(card)
  claim @cards == old @cards + [card]
  claim @length == old @length and @height == old @height - card.words.size
  claim if card.part == :ending { @keeper == player } else { @keeper is none }

  @cards.push(card)
  @height -= card.drop()
  if card.part == :ending { @keeper = player }
}

// The story so far, with a word for each knot that it has passed. Punctuation is all that is added.
pub fn Story.words(self) -> List<Text> {
  claim result.size == @length - @height
  claim result == @cards.flat_map(card => card.punctuated())
  claim every word in result { not word.has(' ') }

  var words = List<Text>()
  for i, card in @cards {
    invariant words.size == @cards[..i].sum(told => told.words.size)

    words.append(card.punctuated())
  }

  words
}

pub fn Story.tale(self) -> Text {
  claim if @cards.is_empty() { result == "" } else { result.parts(' ') == @words() }

  @words().join(" ")
}
