// A phrase card, and how far it lowers a story.

// Anansi counts a card's words on his legs, so no card has more words than he has legs.
pub const leg_count = 8

pub type Part = beginning | middle | ending

pub type Word = Text where not it.is_empty() and not it.has(' ')

// A card has no number of its own that could disagree with what is printed on it.
pub data Card { part: Part, words: List<Word> } where 1 <= words.size <= leg_count

pub fn Card.new(part: Part, phrase: Str) -> Card {
  var words = List<Word>()
  for word in phrase.split(' ') { words.push(word) }
  Card { part, words }
}

pub fn Card.phrase(self) -> Text { @words.join(" ") }

// How many knots this card lowers a story.
pub fn Card.drop(self) -> Int {
  claim result == @phrase().split(' ').list().size

  @words.size
}

// The words as they stand in a tale. Something always follows a middle, so it gets a comma.
pub fn Card.punctuated(self) -> List<Text> {
  var words: List<Text> = @words.map(word => "{word}")
  words[words.size - 1].add(match @part {
    :beginning => ""
    :middle => ","
    :ending => "."
  })

  words
}

expect Card(:beginning, "A tortoise").drop() == 2
expect Card(:middle, "borrowed the moon without asking").drop() == 5
expect Card(:middle, "sneezed twice").phrase() == "sneezed twice"
