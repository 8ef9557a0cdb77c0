// These hold each phrase to the shape that keeps every story grammatical.

const irregular_verbs = "ate became blew fell flew forgot gave grew had hid is kept left lost "
  + "made meant mistook overslept paid put rode said sat sold taught threw told took went wore"

fn is_verb(word: Str) -> Bool {
  word.ends_with("ed") or irregular_verbs.split(' ').any(verb => verb == word)
}

fn every_card() -> List<Card> { Hero.all.flat_map(beginnings) + middles + endings }

test "a beginning starts the sentence, and names its own hero" {
  for hero in Hero.all {
    for card in beginnings(hero) {
      expect card.words[0][0] is 'A'..='Z' and not card.words.has("and")
      expect hero_of([card]) == hero
    }
  }
}

test "a middle starts with a verb, and leaves the list of deeds open" {
  for card in middles { expect is_verb(card.words[0]) and not card.words.has("and") }
}

test "an ending is two deeds joined by one and" {
  for card in endings {
    expect card.words.count(word => word == "and") == 1
    joint = card.words.find("and") else panic("there is one")
    expect is_verb(card.words[0]) and is_verb(card.words[joint + 1])
  }
}

test "only a beginning starts with a capital" {
  for card in middles + endings { expect card.words[0][0] is 'a'..='z' }
}

test "no pronoun can disagree with a hero" {
  for card in every_card() {
    for word in card.words {
      expect not ["he", "she", "him", "his", "her", "its", "their"].has(word)
    }
  }
}

test "nobody could dispute a count, as there are no hyphens, figures or stray marks" {
  for card in every_card() {
    expect card.phrase().bytes.all(byte => byte is 'a'..='z' | 'A'..='Z' | ' ' | '\'')
  }
}

test "no phrase is written twice" {
  phrases = every_card().map(card => card.phrase())
  expect Set.of(phrases).size == phrases.size
}
