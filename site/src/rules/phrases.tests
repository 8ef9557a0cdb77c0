// These hold each phrase to the shape that keeps every story grammatical.
import ./card { Part }
import ./grammar { is_deed, is_subject }

fn every_card() -> List<Card> { all_cards(latest_edition) }

test "a beginning is the subject of the sentence" {
  words = each(of_part(every_card(), :beginning)).words
  expect words[0][0] is 'A'..='Z' and not words.has("and")
  expect is_subject(words)
}

fn heroes_added(edition: Edition) -> List<Hero?> {
  of_part(additions(edition), :beginning).map(card => hero_of([card]))
}

test "each beginning names its own hero" {
  expect heroes_added(:first) == Hero.all.flat_map(hero => List.filled(3, some(hero)))
  expect heroes_added(:second) == [some(:frog), some(:goat), some(:elephant)]
}

test "a deck has each of its edition's cards, so no beginning is left out for naming nobody" {
  edition = each(Edition.all)
  deck = edition.deck()
  cards = deck.beginnings.flat_map(pile => pile) + deck.middles + deck.endings
  expect cards.sorted_by(card => card.phrase())
    == all_cards(edition).sorted_by(card => card.phrase())
}

test "a phrase is his from the edition that added it, in any part or capitals" {
  (sneezed, danced) = (Card(:beginning, "SNEEZED"), Card(:beginning, "DANCED"))
  expect his_copy(sneezed, each(Edition.all)) == Card(:middle, "sneezed")
  expect his_copy(danced, :first) is none and his_copy(danced, :second) == Card(:middle, "danced")
}

test "each of the twelve drops one knot for each word" {
  expect Part.all.map(part => of_part(additions(:second), part).map(card => card.drop()))
    == [[2, 3, 5], [1, 3, 6], [3, 4, 4, 5, 7, 8]]
}

test "a player's beginning is about the first of his characters that it names, if any" {
  expect hero_of([Card(:beginning, "A FROG on a tortoise")]) == :frog
  expect hero_of([Card(:beginning, each("My cousin Zoë", "The goat's dentist", "Yamoah"))]) is none
}

test "a middle is one deed, and leaves the list of deeds open" {
  words = each(of_part(every_card(), :middle)).words
  expect is_deed(words) and not words.has("and")
}

test "an ending is two deeds joined by one and" {
  words = each(of_part(every_card(), :ending)).words
  expect words.count(word => word == "and") == 1
  joint = words.find("and") else panic("there is one")
  expect is_deed(words[..joint]) and is_deed(words[joint + 1..])
}

test "the grammar refuses what isn't a subject" {
  phrase = each(
    "A crocodile had lovely manners",
    "A crocodile with",
    "A impatient tortoise",
    "An yam",
    "A very elephant",
    "A goat of fixed address",
    "A python with a feet",
  )
  expect not is_subject(Card(:beginning, phrase).words)
}

test "the grammar refuses what isn't a deed" {
  phrase = each(
    "sneeze",
    "borrowed",
    "borrowed the",
    "borrowed moon",
    "sneezed the moon",
    "sneezed panicked",
    "sat on",
    "argued with a echo",
    "the moon fell",
    "danced until the stars",
  )
  expect not is_deed(Card(:middle, phrase).words)
}

test "only a beginning starts with a capital" {
  for card in every_card() {
    if card.part != :beginning { expect card.words[0][0] is 'a'..='z' }
  }
}

test "no pronoun can disagree with a hero" {
  for card in every_card() {
    for word in card.words {
      expect not ["he", "she", "him", "his", "her", "its", "their"].has(word)
    }
  }
}

test "nobody could dispute a count, as there are no hyphens, figures or stray marks" {
  for card in every_card() {
    expect card.phrase().bytes.all(byte => byte is 'a'..='z' | 'A'..='Z' | ' ' | '\'')
  }
}

test "no phrase is written twice" {
  phrases = every_card().map(card => card.phrase())
  expect Set.of(phrases).size == phrases.size
}
