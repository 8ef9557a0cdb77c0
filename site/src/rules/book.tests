import ./samples { nth_card }

test tidy {
  :beginning, "  my   cousin Zoë "    => "My cousin Zoë"
  :middle, "Ate Kɔfi’s homework"      => "ate Kɔfi's homework"
  :ending, "sighed and took the bus." => "sighed and took the bus"
  :beginning, "\u{a0}ɔkra\t\n‘n . "   => "Ɔkra 'n"
  :middle, "Éloped.."                 => "éloped."
  :middle, " . "                      => ""
}

// What becomes of a phrase in a book that has one already.
fn verdict(part: Part, typed: Str) -> Refusal? {
  var book = Book()
  book.add(:beginning, "Fed the Mɔɔn", latest_edition)
  book.add(part, typed, latest_edition) catch refusal { return refusal }
  none
}

test verdict {
  :middle, "ate 3 yams"                          => :bad_word("3")
  :middle, "was long-winded"                     => :bad_word("long-winded")
  :middle, "sang <b>loudly</b>"                  => :bad_word("<b>loudly</b>")
  :middle, "ate an extraordinarily big yam"      => :bad_word("extraordinarily")
  :middle, "a and b c d e f g 8 9"               => :bad_word("8")
  :middle, "’twas"                               => :bad_word("'twas")
  :ending, ""                                    => :wrong_length(0)
  :middle, "ran all the way to the big blue sea" => :wrong_length(9)
  :middle, "ran and ran and ran and ran and ran" => :wrong_length(9)
  :beginning, "Kofi AND Ama"                     => :wrong_ands(:beginning)
  :ending, "went home"                           => :wrong_ands(:ending)
  :middle, "bowed and vanished"                  => :wrong_ands(:middle)
  :middle, "SNEEZED"                             => :already_his
  :beginning, "sneezed"                          => :already_his
  :middle, "auntie python"                       => :already_his
  :ending, "Bowed AND vanished."                 => :already_his
  :middle, "DANCED"                              => :already_his
  :ending, "Laughed and ran away."               => :already_his
  :middle, "uncle frog"                          => :already_his
  :middle, "danced badly"                        => none
  :middle, "FED THE MƆƆN"                        => :already_yours
  :middle, "fed the moon"                        => none
  :middle, "tickled the hippopotamuses"          => none
  :middle, "ate a sandwich"                      => none
  :middle, "ran all the way to the big sea"      => none
}

test "none of his phrases can be typed, old or new" {
  for card in phrases.all_cards(:second) {
    expect verdict(card.part, card.phrase()) == :already_his
  }
}

test "a 61st phrase is refused, unless it breaks an earlier rule" {
  var book = Book()
  for n in 0..60 {
    book.add(:middle, nth_card(n, :middle, 8).phrase(), latest_edition)
  }

  expect book.add(:middle, "fed the moon", latest_edition) fails Refusal.book_full
  first = nth_card(0, :middle, 8).phrase()
  expect book.add(:middle, first, latest_edition) fails Refusal.already_yours
  expect book.cards.size == 60
}

test "none of his phrases is offered, in any part or capitals, and nor is one of yours" {
  var book = Book()
  for n in 0..each(1, 60) {
    book.add(:middle, nth_card(n, :middle, 1).phrase(), latest_edition)
  }

  cousin = Card(:beginning, "My cousin")
  for card in phrases.all_cards(latest_edition) + book.cards {
    parts: List<Part> = if card.part == :ending { [:ending] } else { [:beginning, :middle] }
    for part in parts {
      copies = [card.phrase(), unicode.upper(card.phrase())].map(it => Card(part, tidy(part, it)))
      expect book.offers(copies + [cousin]) == [cousin]
    }
  }
}

// Saved and sent phrases are tidied again as they're read, which mustn't change them.
test "any letter can start a phrase, which then stays as it is" {
  for code in 0..0x300 {
    letter = Word.of("{Char.of(u32(code)) else ' '}") else continue
    for part in [Part.beginning, Part.middle] {
      card = Book().judge(part, "{letter}x", latest_edition)
      expect Book().judge(part, card.phrase(), latest_edition) == card
      expect wording(card) == wording(Card(:middle, "{letter}X"))
    }
  }
}

test "whatever is typed is refused, or drops a knot for each word" (part: Part, typed: Text) {
  card = Book().judge(part, typed, latest_edition) catch _ { return }
  expect card.drop() == unicode.words(typed).count(word => word != ".")
}

test "a sample tale has the card in its place" {
  expect sample_tale(Card(:beginning, "My cousin Zoë"))
    == "My cousin Zoë sneezed, bowed and vanished."
  expect sample_tale(Card(:middle, "ate Kɔfi's homework"))
    == "A tortoise ate Kɔfi's homework, bowed and vanished."
  expect sample_tale(Card(:ending, "sighed and took the bus"))
    == "A tortoise sneezed, sighed and took the bus."
}
