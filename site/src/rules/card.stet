// A phrase card, and how far it lowers a story.

// Anansi counts a card's words on his legs, so no card has more words than he has legs.
pub const leg_count = 8

pub type Part = beginning | middle | ending

// Any reader would count this as one word: a letter, and then only letters and apostrophes.
pub type Word = Text
  where it.size > 0 and is_letter(it[0]) and it.bytes.all(byte => is_letter(byte) or byte == '\'')

fn is_letter(byte: u8) -> Bool { byte is 'a'..='z' | 'A'..='Z' }

// A card has no number of its own that could disagree with what is printed on it.
pub data Card { part: Part, words: List<Word> } where 1 <= words.size <= leg_count

pub fn Card.new(part: Part, phrase: Str) -> Card {
  claim result.part == part and result.phrase() == phrase

  var words = List<Word>()
  for word in phrase.split(' ') { words.push(word) }
  proof parts_rejoin(phrase, phrase.parts(' '), " ")
  Card { part, words }
}

pub fn Card.phrase(self) -> Text {
  // What's printed is the card's words, with one space between each and the next.
  claim result.parts(' ') == @words

  @words.join(" ")
}

// How many knots this card lowers a story.
pub fn Card.drop(self) -> Int {
  claim result == @phrase().split(' ').list().size

  @words.size
}

// Nothing that's counted is a stray mark, or two words with a tab, a break or a dash between them.
pub proof fn only_words_are_counted(card: Card) {
  claim every counted in card.phrase().split(' ') {
    counted.bytes.any(byte => byte is 'a'..='z' | 'A'..='Z')
      and not counted.bytes.any(byte => byte <= ' ' or byte == '-' or byte > '~')
  }
}

// The words as they stand in a tale. Something always follows a middle, so it gets a comma.
pub fn Card.punctuated(self) -> List<Text> {
  spec last = @words.size - 1
  claim result.size == @words.size and every i in 0..last { result[i] == @words[i] }
  claim result[last] == match @part {
    :beginning => "{@words[last]}"
    :middle => "{@words[last]},"
    :ending => "{@words[last]}."
  }

  var words: List<Text> = @words.map(word => "{word}")
  words[words.size - 1].add(match @part {
    :beginning => ""
    :middle => ","
    :ending => "."
  })

  words
}

expect Card(:beginning, "A tortoise").drop() == 2
expect Card(:middle, "borrowed the moon without asking").drop() == 5
expect Card(:middle, "sneezed twice").phrase() == "sneezed twice"
