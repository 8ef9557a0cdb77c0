import test_tabs { BrowserTab, css, wait }
import ./rules/card { Card }
import ./rules/deal { Deal }
import ./rules/history { History }
import ./rules/samples { numbered }
import ./screens { Screen, is_between_sides, is_within, open_on, screens, visit_on, window }
import ./visits { address_of, open_address, open_game, put, said, told }

with test_tabs

// Deal 3 has the longest thread that there is.
test "your whole hand and the threads show at once, on a phone, a tablet or a laptop" {
  set_time_limit(120s)
  tab = open_game(deal: 3)
  for (width, height) in [(390, 800), (768, 1024), (1024, 768), (1366, 660)] {
    tab.resize(width, height)
    (page, hand) = (tab.bounding_box(css("main")), tab.bounding_box(css(".hand.you")))
    expect hand.y - page.y + hand.height <= F64(height)
    expect not tab.overflows_horizontally(css("html"))
    (bubble, basket) =
      (tab.bounding_box(css(".bubble")), tab.bounding_box(css("#thread-0 .basket")))
    expect bubble.y + bubble.height <= basket.y
  }
}

test "the buttons stay on one row for as long as the hands are beside the threads" {
  tab = open_game()
  tab.resize(861, 600)
  rows = tab.bounding_boxes(css(".tools"))
  expect rows[0].y == rows[1].y
}

test "on a phone, a hint brings Anansi back into view" {
  tab = open_game()
  tab.resize(390, 660)
  tab.click("Hint")
  expect tab.bounding_box(css(".bubble")).y >= 0.0
}

test "on a phone, you can see why a card was refused" {
  tab = open_game()
  tab.resize(375, 553)
  put(tab, "shrugged and sprouted", "Left")
  expect tab.bounding_box(css(".remark")).y >= 0.0
}

test "on a small screen, his answer is in view after any press that doesn't play a card" {
  set_time_limit(120s)
  screen = each((320, 480), (844, 340))
  tab = open_on(screen, "/?deal=2&moves=0c2c")
  his_card = css(".phrase", text: "took a bow and fell over")
  presses: List<Text> = [
    "Left story", his_card, "shrugged and sprouted", "Center story", "Right story",
    "An impatient tortoise", "Right story", "Hint", "Take back", "New deal",
  ]

  var answers = 0
  for target in presses {
    earlier = said(tab)

    // This goes to the foot of the page.
    tab.hover("Rules")
    expect tab.bounding_box(css(".remark")).y < 0.0
    tab.click(target)
    if said(tab) == earlier { continue }
    answers += 1
    expect is_within(tab.bounding_box(css(".remark")), window(screen))
  }

  // He says nothing when a card is only picked up.
  expect answers == presses.size - 2
}

test "a tap on his card doesn't press whatever then scrolls under your finger" {
  tab = open_game()
  tab.resize(375, 553)
  tab.tap("Auntie Python")
  tab.hover("Rules")
  tab.tap(css(".phrase", text: "An ambitious yam"))
  expect said(tab).ends_with("those cards are mine.")
  expect tab.texts(css("[aria-pressed=true] .phrase")) == ["Auntie Python"]
}

test "a long word on the right thread doesn't run off a phone" {
  tab = open_on((320, 568), "/?deal=80&moves=1c")
  word = tab.bounding_box(css(".word", text: "Grandmother"))
  expect word.x + word.width <= 320.0
}

// The address of a finished game in which both players played their longest words first.
fn long_winded_game(deal: Int) -> Text {
  var history = History(numbered(deal))
  while history.game.turn is some(player) {
    hand = copy history.game.hands.of(player)
    longest =
      history.game.moves().max_by(move => hand[move.card].words.map(it => it.size).max() else 0)
    history.play(longest else panic("whoever has the turn has a move"))
  }

  address_of(history.deal, moves: history.notation())
}

fn expect_words_beside_threads(tab: BrowserTab) {
  for place, thread in tab.bounding_boxes(css(".thread")) {
    for word in tab.bounding_boxes(css("#thread-{place} .word")) {
      // The narrowest margin beside the threads is 4 pixels.
      expect word.x + word.width <= thread.x + thread.width + 4.0
    }
  }
}

// Deal 80 has the two widest words that there are.
test "every word stays beside its own thread, at any size" {
  set_time_limit(120s)
  tab = open_address(long_winded_game(each(80, 0, 1, 2)))
  for (width, height) in screens {
    tab.resize(width, height)
    expect_words_beside_threads(tab)
  }
}

test "a held card's word touches neither the star nor the diamond on its knot" {
  tab = open_address("/?deal=77&moves=1c1a0b3a")
  tab.click("put the rainbow on backward")
  for (width, height) in [(375, 667), (1280, 600)] {
    tab.resize(width, height)
    for place in [0, 2] {
      word = tab.bounding_box(css("#thread-{place} .word", text: "backward,"))
      marks = tab.bounding_boxes(css("#thread-{place} .knot .flag[data-height='3']"))
      expect marks.size == 2 and not marks.any(mark => mark.overlaps(word))
    }
  }
}

test "at any size, each mark and number on a thread is on the screen and clear of the rest" {
  set_time_limit(120s)
  (address, card) = each(
    ("/?deal=77&moves=1c1a0b3a", "borrowed the moon without asking"),
    ("/?deal=2&moves=0c2c", "lost a race against a rock"),
  )
  tab = open_address(address)
  tab.click(card)
  for (width, height) in screens {
    tab.resize(width, height)
    words = tab.bounding_boxes(css(".word"))
    marks = tab.bounding_boxes(css(".knot .flag, .knot .height"))
    for i, mark in marks {
      expect is_between_sides(mark, window((width, height)))
      expect not (words + marks[..i]).any(other => other.overlaps(mark))
    }
  }
}

const playing_parts = ".hand.you .phrase-card, .basket, .tally"

// Scrolls down to your hand first.
fn fits_after_one_scroll(tab: BrowserTab, screen: Screen) -> Bool {
  tab.scroll_by(css(".bubble"), 0.0, tab.bounding_box(css(".hand.you")).y)
  fits(tab, screen)
}

// Whether all of your hand, the threads and his drops are on the screen.
fn fits(tab: BrowserTab, screen: Screen) -> Bool {
  tab.bounding_boxes(css("{playing_parts}, .his-drops")).all(box => is_within(box, window(screen)))
}

test "on a phone held sideways, a card can be played after one scroll" {
  screen = each((844, 390), (667, 375))
  tab = open_on(screen, "/?deal=77")
  expect tab.count(css(playing_parts)) == 16 and fits_after_one_scroll(tab, screen)
  top = tab.bounding_box(css(".threads")).y
  tab.tap("Professor Crocodile")
  tab.tap("Center story")
  wait(30s)
  expect told(tab, 1).starts_with("Professor Crocodile")
  expect tab.bounding_box(css(".threads")).y == top
}

// These deals have some of the wordiest hands that there are, and the first three the longest
// thread.
test "on any phone held sideways, your whole hand and the threads fit, and can be read" {
  set_time_limit(120s)
  deal = each("45858", "50995", "87350", "v2.69574.end", "v2.74751.end", "v2.79380.end")
  tab = open_game()
  for screen in [(640, 360), (667, 375), (740, 360), (844, 340), (844, 390), (932, 380)] {
    visit_on(tab, screen, "/?deal={deal}")
    expect fits_after_one_scroll(tab, screen)
    parts = tab.bounding_boxes(css(playing_parts))
    for i, part in parts { expect not parts[..i].any(other => other.overlaps(part)) }
    expect not tab.overflows_horizontally(css("html, .phrase-card"))

    // A card's number is this tall when its text is 11 pixels.
    expect tab.bounding_boxes(css(".drop")).all(number => number.height >= 14.85)
  }
}

test "no line of his prompt starts with a comma or a full stop" {
  set_time_limit(120s)
  tab = open_address("/?deal=77&moves=1c1a0b3a")
  tab.click("put the rainbow on backward")
  expect tab.texts(css(".unbroken")) == [",", "."]
  for width in 320..=430 by 5 {
    tab.resize(width, 844)
    flags = tab.bounding_boxes(css(".unbroken .flag"))
    for i, pair in tab.bounding_boxes(css(".unbroken")) {
      expect pair.height < 1.5 * flags[i].height
    }
  }
}

test "on a phone, either way up, one screenful has the threads, your cards and his drops" {
  set_time_limit(120s)
  tab = open_game()
  for screen in [(375, 667), (390, 844), (667, 375)] {
    visit_on(tab, screen, "/?deal=77&moves=1c1a0b3a")
    expect tab.count(css(".hand.you .phrase-card")) == 8
    expect tab.texts(css(".his-drops")) == ["He holds beginning 3 middles 1 1 5 endings 3 5 5 7"]
    expect if screen.0 > screen.1 { fits_after_one_scroll(tab, screen) } else { fits(tab, screen) }
  }
}

test "his drops fit on any screen that his hand isn't beside the threads on, and cover nothing" {
  set_time_limit(120s)
  tab = open_game(deal: 3)
  for (width, height) in screens {
    tab.resize(width, height)
    is_small = width <= 860 or height <= 450
    expect tab.is_visible(css(".his-drops")) == is_small
    if is_small {
      line = tab.bounding_box(css(".his-drops"))
      expect is_between_sides(line, window((width, height)))
      expect not tab.bounding_boxes(css("{playing_parts}, .bubble")).any(box => box.overlaps(line))
    }
  }
}

// Every word but "and" has 14 characters.
const widest_cards: List<Card> = [
  Card(:beginning, ["W", "m", "Œ", "O", "ɔ", "ő", "r", "æ"].map(it => it.repeat(14)).join(" ")),
  Card(:middle, ["w", "M", "Œ", "O", "ɔ", "ď", "r", "Ɔ"].map(it => it.repeat(14)).join(" ")),
  Card(:ending, "hippopotamuses and HIPPOPOTAMUSES"),
]

// A deal of those cards, in which Aso would start with the first.
const widest_deal = Deal { edition: :first, seed: 0, own: widest_cards }

test "a word of 14 characters is neither clipped nor split, on its card or on a thread" {
  set_time_limit(120s)
  tab = open_address(address_of(widest_deal))
  tab.click(widest_cards[0].phrase())
  for (width, height) in [(375, 667), (320, 568), (667, 375), (768, 1024), (1280, 800)] {
    tab.resize(width, height)
    cards = tab.bounding_boxes(css(".phrase-card"))
    for word in tab.bounding_boxes(css(".phrase span")) {
      expect cards.any(card => card.overlaps(word) and is_between_sides(word, card))
      expect word.height < if width < 700 { 18.0 } else { 26.0 }
    }

    expect_words_beside_threads(tab)
    expect not tab.overflows_horizontally(css("html, .phrase-card, .word"))
  }
}

test "a hint about the longest card is on the screen, and covers nothing" {
  set_time_limit(120s)
  (width, height, below) = each((375, 667, ".his-drops"), (1024, 768, ".threads"))
  tab = open_address(address_of(widest_deal))
  tab.resize(width, height)
  tab.click("Hint")
  expect said(tab).contains(widest_cards[0].phrase())
  bubble = tab.bounding_box(css(".bubble"))
  expect bubble.y >= 0.0 and not bubble.overlaps(tab.bounding_box(css(below)))
}
