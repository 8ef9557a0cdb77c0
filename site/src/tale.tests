import random
import test_tabs { BrowserTab, becomes_true, css, wait }
import ./rules/card { Card, Part }
import ./rules/deal { Deal, OwnCards }
import ./rules/history { History }
import ./rules/samples { random_turns }
import ./screens { Screen, is_within, open_on, screens, window }
import ./visits { address_of, open_address, open_game, put, scores, take_turn, tallies, turn_for }

with test_tabs

test "landing a story writes it out, and Anansi waits until you have read it" {
  tab = open_game()
  take_turn(tab, "An impatient tortoise", "Left")
  take_turn(tab, "lost a race against a rock", "Center")
  take_turn(tab, "panicked", "Center")
  take_turn(tab, "shrugged and sprouted", "Left")
  expect tab.is_visible(css("dialog h2", text: "You keep this story!"))
  expect tab.texts(css("#tale"))
    == ["An impatient tortoise counted every star except the small ones, shrugged and sprouted."]
  expect tab.texts(css(".sum")) == ["3 + 7 + 3 words = 13 knots"]

  tab.click("Keep it")
  expect scores(tab) == ["1 story kept", "0 stories kept"]
  expect tallies(tab) == ["Yours!", "3 knots to go", "15 knots to go"]
  wait(30s)
  expect tallies(tab) == ["Yours!", "3 knots to go", "13 knots to go"]
}

test "Anansi keeps a story that you lower onto his ending" {
  tab = open_game()
  take_turn(tab, "An impatient tortoise", "Left")
  take_turn(tab, "lost a race against a rock", "Left")
  expect tab.is_visible(css("dialog h2", text: "Anansi keeps this story"))
  expect tab.texts(css("#tale"))
    == ["An impatient tortoise lost a race against a rock, yawned and became king."]
  tab.press("escape")
  expect scores(tab) == ["0 stories kept", "1 story kept"]
  expect tallies(tab)[0] == "Anansi's"
  expect tab.is_visible("Your turn. Pick a card from your hand.")
}

test "a key that was meant for your next card doesn't close his tale" {
  tab = open_game()
  take_turn(tab, "An impatient tortoise", "Left")
  put(tab, "lost a race against a rock", "Left")
  tab.focus("panicked")
  expect becomes_true(30s, () => tab.is_visible(css("#tale")))
  tab.press(each("enter", "space"))
  expect tab.is_visible(css("#tale"))
  tab.press("tab")
  tab.press("enter")
  expect not tab.is_visible(css("#tale")) and tab.is_focused("panicked")
}

const phones = [(667, 375), (844, 390), (932, 430), (375, 667)]

fn shows_button(tab: BrowserTab, screen: Screen, label: Str) -> Bool {
  page = tab.bounding_box(css("dialog"))
  is_within(tab.bounding_box(label), page) and is_within(page, window(screen))
}

// For each piece of the tale's writing, whether it's wholly in sight and clear of the button.
fn legible(tab: BrowserTab, selector: Str) -> List<Bool> {
  frames = tab.bounding_boxes(css("dialog, dialog article"))
  button = tab.bounding_box(css("dialog button"))
  tab.bounding_boxes(css(selector))
    .map(box => frames.all(frame => is_within(box, frame)) and not box.overlaps(button))
}

// Scrolls the tale to its end, a little at a time.
fn can_be_read_through(tab: BrowserTab) -> Bool {
  writing = "#tale span, .sum"
  var seen = legible(tab, writing)
  while seen.has(false) {
    top = tab.bounding_box(css("#tale")).y
    tab.scroll_by(css("dialog article"), 0.0, 60.0)
    if tab.bounding_box(css("#tale")).y == top { return false }
    for i, shows in legible(tab, writing) { seen[i] = seen[i] or shows }
  }

  true
}

test "on a phone, either way up, a tale and its button show at once, and only the button closes it" {
  set_time_limit(120s)
  screen = each(phones)
  tab = open_on(screen, "/?deal=v2.172.end&moves=0a5a0b1c3a")
  wait(30s)
  expect shows_button(tab, screen, "Well told, Anansi")
  expect legible(tab, "#tale span") == List.filled(18, true)
  expect tab.texts(css("#tale")) == [
    "A spotless leopard lost a race against a rock, mistook a hippo for a sofa, apologized and exploded.",
  ]

  // The dialog's backdrop covers the window, and counts as the dialog.
  page = tab.bounding_box(css("dialog"))
  tab.finger_down(css("dialog"), 4.0 - page.x, 4.0 - page.y)
  tab.finger_up()
  expect tab.is_visible(css("#tale"))
  tab.tap("Well told, Anansi")
  expect not tab.is_visible(css("#tale"))
}

test "a long tale opens with its button and its first word in sight, and can be read through" {
  set_time_limit(120s)
  screen = each(phones)
  tab = open_on(
    screen,
    "/?deal=v2.13.b-Grandmother%27s-extraordinary-hippopotamus.m-misunderstood-everybody%27s-embarrassingly-complicated-instructions.e-apologized-wholeheartedly-and-disappeared-mysteriously.end&moves=1a2a2a4a",
  )
  take_turn(tab, "apologized wholeheartedly and disappeared mysteriously", "Left")
  expect shows_button(tab, screen, "Keep it")
  expect tab.texts(css("#tale span"))[0] == "Grandmother's" and legible(tab, "#tale span")[0]
  expect can_be_read_through(tab)
}

// Ten cards for one deal, in which every word but "and" has this many of the widest letters.
fn cards_with(letters: Size) -> List<Card> {
  var cards = List<Card>()
  for i, size in [2, 6, 1, 3, 5, 8, 3, 4, 6, 8] {
    part: Part = if i < 2 { :beginning } else if i < 6 { :middle } else { :ending }
    var words = List.filled(size, "W".repeat(letters))
    words[0] = (if part == :beginning { "W" } else { "w" }) + "W".repeat(letters - 1)
    if part == :ending { words[1] = "and" }
    cards.push(Card(part, words.join(" ")))
  }

  cards
}

// Of the tales that you land in many games of random cards, this finds the longest. It gives the
// address of the game just before, and the card and thread to press.
fn before_longest_tale(own: OwnCards) -> (Text, Text, Text) {
  var rng = random.new(1), longest = 0
  var found: (Text, Text, Text) = ("", "", "")
  dealt = History(Deal { edition: :second, seed: 3, own })
  for _ in 0..100 {
    var history = copy dealt
    for (game, move) in random_turns(dealt.game, edit rng) {
      story = game.after(move).stories[move.story]
      if story.keeper == :you and story.tale().size > longest {
        (phrase, side) = turn_for(game, move)
        longest = story.tale().size
        found = (address_of(history.deal, moves: history.notation()), phrase, side)
      }

      history.play(move)
    }
  }

  found
}

test "any tale on any screen opens with its button and first word in sight, and can be read through" {
  set_time_limit(240s)
  (address, phrase, side) = before_longest_tale(each([], cards_with(7), cards_with(14)))
  tab = open_address(address)

  // On the last, the picture and the title leave no room for the tale.
  for screen in screens[..] + [(321, 256)] {
    tab.resize(screen.0, screen.1)
    take_turn(tab, phrase, side)
    expect shows_button(tab, screen, "Keep it") and legible(tab, "#tale span")[0]
    expect can_be_read_through(tab) and shows_button(tab, screen, "Keep it")
    tab.click("Keep it")
    tab.click("Take back")
  }
}
