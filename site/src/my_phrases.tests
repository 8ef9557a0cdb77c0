import random
import test_tabs { BrowserTab, css, wait }
import ./visits { add_phrase, book_in, open_address, open_game, three_phrases, write_book }

with test_tabs

fn verdict(tab: BrowserTab) -> Text { tab.texts(css(".verdict p")).join("") }

test "a phrase shows its card and a sample as it's typed, and is still there after a reload" {
  tab = open_game()
  tab.click("My phrases")
  expect tab.is_visible("You haven't written any yet.") and not tab.is_visible(css(".preview"))
  for (part, typed, drop, phrase, sample) in [
    (
      "beginning",
      "  my   cousin Zoë ",
      "3",
      "My cousin Zoë",
      "My cousin Zoë sneezed, bowed and vanished.",
    ),
    (
      "middle",
      "Ate Kɔfi’s homework",
      "3",
      "ate Kɔfi's homework",
      "A tortoise ate Kɔfi's homework, bowed and vanished.",
    ),
    (
      "ending",
      "sighed and took the bus.",
      "5",
      "sighed and took the bus",
      "A tortoise sneezed, sighed and took the bus.",
    ),
  ] {
    tab.click(part)
    tab.type("Your phrase", typed)
    expect tab.texts(css(".preview .drop, .preview .part, .preview .phrase, .sample"))
      == [drop, part, phrase, sample]
    tab.press("enter")
    expect tab.value("Your phrase") == ""
  }

  tab.reload()
  expect book_in(tab) == three_phrases.map(card => card.phrase())
  tab.click("My phrases")
  expect tab.texts(css(".written small")).sorted()
    == ["beginning, drops 3", "ending, drops 5", "middle, drops 3"]
  tab.click("Remove ate Kɔfi's homework")
  expect tab.is_visible("In your book: 2 of 60")
  tab.reload()
  expect book_in(tab) == ["My cousin Zoë", "sighed and took the bus"]
}

test "he says which rule a phrase breaks, and leaves it to be corrected" {
  set_time_limit(120s)
  tab = open_game()
  tab.click("My phrases")
  add_phrase(tab, "middle", "ate a sandwich")
  word = "A word is a letter, then letters and apostrophes, 14 characters at most."
  length = "A card has one to eight words, as I have eight legs."
  one_and = "An ending needs exactly one “and”, and it can't come first or last."
  for (part, typed, answer) in [
    ("middle", "ate 3 yams", "I can't count “3”. {word}"),
    ("middle", "was long-winded", "I can't count “long-winded”. {word}"),
    ("middle", "sang <b>loudly</b>", "I can't count “<b>loudly</b>”. {word}"),
    ("middle", "ate an extraordinarily big yam", "I can't count “extraordinarily”. {word}"),
    ("middle", "", "That's 0 words. {length}"),
    ("middle", "ran all the way to the big blue sea", "That's 9 words. {length}"),
    ("beginning", "Kofi AND Ama", "Only an ending may have an “and”."),
    ("ending", "went home", "{one_and}"),
    ("ending", "and went home", "{one_and}"),
    ("ending", "ate and drank and slept", "{one_and}"),
    ("middle", "SNEEZED", "A fine phrase, but it's already one of mine."),
    ("middle", "DANCED", "A fine phrase, but it's already one of mine."),
    ("ending", "Laughed and ran away.", "A fine phrase, but it's already one of mine."),
    ("beginning", "ate a SANDWICH", "That one is already in your book."),
  ] {
    add_phrase(tab, part, typed)
    expect verdict(tab) == answer
    expect tab.value("Your phrase") == typed and not tab.is_visible(css(".preview"))
  }

  add_phrase(tab, "middle", "tickled the hippopotamuses")
  add_phrase(tab, "middle", "ran all the way to the big sea")
  add_phrase(tab, "middle", "danced badly")
  expect tab.is_visible("In your book: 4 of 60")
}

test "an accent that's typed as a character of its own isn't a letter" {
  tab = open_game()
  tab.click("My phrases")
  add_phrase(tab, "beginning", "My cousin Zoe\u{308}")
  expect verdict(tab).starts_with("I can't count “Zoe\u{308}”.")
  add_phrase(tab, "beginning", "My cousin Zoë")
  expect tab.texts(css(".written .wording")) == ["My cousin Zoë"]
}

test "closing the book drops a phrase that wasn't added" {
  tab = open_game()
  tab.click("My phrases")
  tab.click("middle")
  tab.type("Your phrase", "fed the moon")
  tab.press("escape")
  tab.click("My phrases")
  expect tab.value("Your phrase") == "" and tab.is_checked("beginning")
  expect tab.is_visible("In your book: 0 of 60")
}

test "typing a 3 doesn't choose a thread" {
  tab = open_game()
  tab.click("Auntie Python")
  tab.click("My phrases")
  tab.press_in("Your phrase", "3")
  add_phrase(tab, "middle", "ran")
  tab.click("Remove ran")
  tab.press("3")
  tab.press("escape")
  wait(30s)
  expect tab.count(css(".told")) == 0
  tab.press("3")
  wait(30s)
  expect tab.count(css("#thread-2 .told")) > 0
}

test "a double click removes just one phrase" {
  tab = open_game()
  write_book(tab, three_phrases)
  tab.click("My phrases")
  tab.double_click("Remove {tab.texts(css(".wording"))[0]}")
  expect tab.is_visible("In your book: 2 of 60")
}

const opening_words = "I'll count your words, but I can't judge your grammar. That's up to you."
const added = "It's in your book. I wish I had thought of it."
const no_words = "That's 0 words. A card has one to eight words, as I have eight legs."

test "a double click on Add isn't refused, and after Remove he returns to his opening words" {
  set_time_limit(120s)
  tab = open_game()
  tab.click("My phrases")
  tab.click("Add")
  expect verdict(tab) == no_words
  tab.type("Your phrase", "My aunt Esi")
  tab.double_click("Add")
  expect tab.texts(css(".wording")) == ["My aunt Esi"] and verdict(tab) == added
  expect tab.is_focused("Your phrase")
  shown = tab.screen()
  tab.press("enter")
  expect tab.screen() == shown

  add_phrase(tab, "beginning", "My aunt Ama")
  tab.double_click("Remove My aunt Ama")
  expect tab.texts(css(".wording")) == ["My aunt Esi"] and verdict(tab) == opening_words
}

type Step = write(Text) | click_add | double_click_add | enter | keep | remove

// What the phrase book should show, by the rules in README.md.
data Model { phrases: List<Text> = [], typed: Text = "", said: Text = opening_words }

fn Model.add(edit self) {
  if @typed.is_blank() {
    if @said != added or @typed != "" { @said = no_words }
  } else if @phrases.has(@typed) {
    @said = "That one is already in your book."
  } else {
    self = Model { phrases: @phrases + [@typed], said: added }
  }
}

const steps: List<Step> = [
  :write("Esi"), :write("Ama"), :write("Yaw"), :write(" "), :write(""), :click_add,
  :double_click_add, :enter, :keep, :remove,
]

test "whatever you do in the phrase book, he tells you what really happened" {
  set_time_limit(120s)
  var rng = random.new(each(0..3)), model = Model {}
  tab = open_address("/?deal=v2.5.b-Yaw.end")
  tab.click("My phrases")
  for _ in 0..60 {
    match steps[rng.below(steps.size)] {
      :write(phrase) => {
        if phrase == model.typed { continue }
        tab.type("Your phrase", phrase)
        model = Model { ..model, typed: phrase, said: opening_words }
      }
      :click_add => {
        tab.click("Add")
        model.add()
      }
      :double_click_add => {
        tab.double_click("Add")
        model.add()
      }
      :enter => {
        tab.press_in("Your phrase", "enter")
        model.add()
      }
      :keep => {
        if model.phrases.has("Yaw") { continue }
        tab.click("Keep Yaw")
        model = Model { ..model, phrases: model.phrases + ["Yaw"], said: added }
      }
      :remove => {
        phrase = model.phrases.pop() else continue
        tab.click("Remove {phrase}")
        model.said = opening_words
      }
    }

    // A quick press on whatever has taken a button's place would be dropped.
    wait(1s)
    expect verdict(tab) == model.said and tab.value("Your phrase") == model.typed
    expect tab.texts(css(".written .wording")) == model.phrases.reversed()
  }
}

test "Add is the bright button and Close is plain, though the storybook's Close is bright" {
  (width, height) = each((1280, 800), (375, 667))
  tab = open_game()
  tab.resize(width, height)
  tab.click("My phrases")
  expect tab.texts(css("dialog button.primary")) == ["Add"]
  tab.click("Close")
  tab.click("Storybook")
  expect tab.texts(css("dialog button.primary")) == ["Close"]
}
