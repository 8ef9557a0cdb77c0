// A phrase card, and how far it lowers a story.
import unicode

// Anansi counts a card's words on his legs, so no card has more words than he has legs.
pub const leg_count = 8

pub type Part = beginning | middle | ending

pub const longest_word = 14

// Any reader would count this as one word: a letter, and then only letters and apostrophes.
pub type Word = Text where is_word(it.char_list())

fn is_word(chars: [Char]) -> Bool {
  1 <= chars.size <= longest_word
    and is_letter(chars[0])
    and chars.all(char => is_letter(char) or char == '\'')
}

// The signs for times and divide lie between À and ž too.
fn is_letter(char: Char) -> Bool {
  char is 'a'..='z' | 'A'..='Z' | 'À'..='ž' | 'ɛ' | 'Ɛ' | 'ɔ' | 'Ɔ' and char is not '×' | '÷'
}

// A card has no number of its own that could disagree with what is printed on it.
pub data Card { part: Part, words: List<Word> }
  where 1 <= words.size <= leg_count and has_right_ands(part, words)

// A tale's only "and" joins the two deeds of its ending.
pub fn has_right_ands(part: Part, words: [Word]) -> Bool {
  ands = words.count(word => is_and(word))
  if part != :ending { return ands == 0 }
  ands == 1 and not is_and(words[0]) and not is_and(words[words.size - 1])
}

fn is_and(word: Str) -> Bool { word.lower_ascii() == "and" }

pub fn Card.new(part: Part, phrase: Str) -> Card {
  claim result.part == part and result.phrase() == phrase

  var words = List<Word>()
  for word in phrase.split(' ') { words.push(word) }
  proof parts_rejoin(phrase, phrase.parts(' '), " ")
  Card { part, words }
}

pub fn Card.phrase(self) -> Text {
  // What's printed is the card's words, with one space between each and the next.
  claim result.parts(' ') == @words

  @words.join(" ")
}

// How many knots this card lowers a story.
pub fn Card.drop(self) -> Int {
  claim result == @phrase().split(' ').list().size

  @words.size
}

// Nothing that's counted is a stray mark, or two words with a tab, a break or a dash between them.
pub proof fn only_words_are_counted(card: Card) {
  claim every counted in card.phrase().split(' ') {
    counted.char_list().any(char => char is 'a'..='z' | 'A'..='Z' | 'À'..='ɛ')
      and not counted.char_list()
        .any(char => char <= ' ' or char is '-' | '~'..='¿' | '×' | '÷' or char > 'ɛ')
  }
}

// The words as they stand in a tale. Something always follows a middle, so it gets a comma.
pub fn Card.punctuated(self) -> List<Text> {
  spec last = @words.size - 1
  claim result.size == @words.size and every i in 0..last { result[i] == @words[i] }
  claim result[last] == match @part {
    :beginning => "{@words[last]}"
    :middle => "{@words[last]},"
    :ending => "{@words[last]}."
  }

  var words: List<Text> = @words.map(word => "{word}")
  words[words.size - 1].add(match @part {
    :beginning => ""
    :middle => ","
    :ending => "."
  })

  words
}

// What two cards share if they differ only in their part or their capitals. It goes by way of
// capitals, since those of ı and ß don't lead back to them.
pub fn wording(card: Card) -> Text { unicode.lower_simple(unicode.upper(card.phrase())) }

pub fn of_part(cards: [Card], part: Part) -> List<Card> { cards.filter(card => card.part == part) }

expect Card(:beginning, "A tortoise").drop() == 2
expect Card(:middle, "borrowed the moon without asking").drop() == 5
expect Card(:middle, "sneezed twice").phrase() == "sneezed twice"
