import test_tabs { BrowserTab, css, role, wait }
import ./rules/samples { cards_of }
import ./visits { add_phrase, book_in, crash, open_address, open_game, three_phrases, write_book }

with test_tabs

// Saves a phrase without Anansi's judging it, as another tab or another version might have.
fn forge(tab: BrowserTab, key: Str, part: Part, phrase: Str) {
  tab.store_file("phrases/{key}", json.encode(Written { added: Clock.now(), part, phrase }).bytes)
}

test "a phrase that you have just written outlasts a crash" {
  tab = open_game()
  longest = Card(:middle, "{"ɔ".repeat(14)} ".repeat(8).trim())
  write_book(tab, [longest])
  crash(tab)
  expect book_in(tab) == [longest.phrase()]
}

test "two tabs that are open at once both write in the book" {
  (first, second) = (open_game(), open_game())
  first.click("My phrases")
  second.click("My phrases")
  add_phrase(first, "middle", "ran")
  add_phrase(second, "middle", "hid")
  add_phrase(second, "beginning", "Ran")
  add_phrase(first, "middle", "sat")
  first.click("Remove hid")
  for tab in [first, second] { expect tab.texts(css(".wording")).sorted() == ["ran", "sat"] }
}

test "you're told of a phrase that couldn't be saved, and it's saved once there's room" {
  tab = open_game()
  tab.set_storage_full(true)
  write_book(tab, three_phrases[..1])
  expect tab.has_text(role(:alert), "couldn't be saved")
  tab.set_storage_full(false)
  write_book(tab, three_phrases[1..])
  tab.reload()
  expect book_in(tab).size == 3
}

test "a saved phrase that can't be read, or breaks a rule, is left out and takes no other with it" {
  tab = open_game()
  write_book(tab, three_phrases)
  key = "phrases/sighed and took the bus"
  (good, bad) = each(("ending", "moral"), (" and", ""), ("bus", "number-9"), ("\{", ""))
  record = tab.stored_file(key) else panic("it was saved")
  tab.store_file(key, record.text().replace(good, bad).bytes)
  tab.reload()
  expect book_in(tab) == ["My cousin Zoë", "ate Kɔfi's homework"]
}

test "Remove takes every record of a phrase, however it was saved, and no other" {
  tab = open_game()
  write_book(tab, [Card(:middle, "ran"), Card(:middle, "hid")])
  wait(1ms)
  forge(tab, "elsewhere", :beginning, " RAN. ")
  tab.click("My phrases")
  tab.click("Remove ran")
  tab.reload()
  expect book_in(tab) == ["hid"]
}

test "a 61st phrase is refused, and one that another tab saved at that moment waits for room" {
  set_time_limit(480s)
  tab = open_address("/?deal=own.1.m-hid.end")
  cards = Part.all.flat_map(part => cards_of(part, 20, 8))
  write_book(tab, cards)
  tab.click("My phrases")
  full = "Your book holds 60 phrases at most. Remove one to make room."
  tab.click("Keep hid")
  expect tab.is_visible(full) and tab.is_visible("Keep hid")
  add_phrase(tab, "middle", "fed the moon")
  expect tab.is_visible(full)

  wait(1ms)
  forge(tab, "ran", :middle, "ran")
  expect tab.texts(css(".written .wording")).sorted() == cards.map(card => card.phrase()).sorted()
  tab.click("Remove {cards[0].phrase()}")
  expect tab.is_visible("In your book: 60 of 60") and tab.is_visible("Remove ran")
}

test "a phrase that you wrote before it was his stays in your book and your deals, until it's removed" {
  tab = open_game()
  forge(tab, "danced", :middle, "danced")
  tab.visit("/")
  dealt = tab.texts(css(".phrase"))
  expect book_in(tab) == ["danced"] and dealt.count(phrase => phrase == "danced") == 1

  tab.click("My phrases")
  tab.click("Remove danced")
  tab.reload()
  expect book_in(tab).is_empty() and tab.texts(css(".phrase")) == dealt
  tab.click("My phrases")
  expect not tab.is_visible("Keep danced")
  add_phrase(tab, "middle", "danced")
  expect tab.is_visible("A fine phrase, but it's already one of mine.")
  expect tab.is_visible("In your book: 0 of 60")
}

test "a game's phrase that is now his isn't offered, though a full book still gets offers" {
  set_time_limit(120s)
  tab = open_address("/?deal=own.77.m-danced.end")
  tab.click("My phrases")
  expect tab.is_visible("In your book: 0 of 60") and not tab.is_visible("From this game")

  tab.visit("/?deal=own.5.m-danced.b-My-cousin.end")
  expect tab.texts(css(".hand .phrase")).has("danced")
  tab.click("My phrases")
  expect tab.is_visible("From this game") and tab.texts(css(".offers .wording")) == ["My cousin"]

  for card in cards_of(:middle, 60, 2) { forge(tab, wording(card), card.part, card.phrase()) }

  expect tab.is_visible("In your book: 60 of 60")
  expect tab.texts(css(".offers .wording")) == ["My cousin"]
  tab.click("Keep My cousin")
  expect tab.is_visible("Your book holds 60 phrases at most. Remove one to make room.")
}
