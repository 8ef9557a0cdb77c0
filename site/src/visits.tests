// Steps that the page tests share. Those about a screen's size are in screens.tests.
import test_tabs { BrowserTab, css, open_tab, wait }
import ./rules/card { Card }
import ./rules/deal { Deal }
import ./rules/deal_name
import ./rules/game { Game, Move }
import ./rules/history { History }

// The threads, as their buttons name them.
pub const sides: List<Text> = ["Left", "Center", "Right"]

// Deal 2 has threads of 13, 17 and 15 knots. Sound would move a test to a real browser, where it
// takes ten times as long.
pub fn open_game(deal: Int = 2) -> BrowserTab {
  tab = open_tab("/?deal={deal}")
  if tab.is_visible("Turn sound off") { tab.click("Turn sound off") }
  tab
}

pub fn open_address(address: Str) -> BrowserTab {
  tab = open_game()
  tab.visit(address)
  tab
}

pub fn put(tab: BrowserTab, phrase: Str, story: Str) {
  tab.click(phrase)
  tab.click("{story} story")
}

pub fn address_of(deal: Deal, moves: Str = "") -> Text {
  "/?deal={deal_name.write(deal).percent_encode()}&moves={moves}"
}

// The game as the tab's address has it.
pub fn game_in(tab: BrowserTab) -> Game {
  (start, moves) = tab.address().cut_text("&moves=")
  name = start.strip_prefix("/?deal=")?.percent_decode() else panic("the address has a deal")
  deal = deal_name.read(name) else panic("the page wrote it")
  History.replay(deal, moves else "").game
}

// A move of yours, as the card and the thread to press.
pub fn turn_for(game: Game, move: Move) -> (Text, Text) {
  (game.hands.yours[move.card].phrase(), sides[move.story])
}

// Plays a card, and waits for whatever Anansi does next.
pub fn take_turn(tab: BrowserTab, phrase: Str, story: Str) {
  put(tab, phrase, story)
  wait(30s)
}

pub fn tallies(tab: BrowserTab) -> List<Text> { tab.texts(css(".tally")) }

pub fn scores(tab: BrowserTab) -> List<Text> { tab.texts(css(".score")) }

pub fn told(tab: BrowserTab, thread: Int) -> Text {
  tab.texts(css("#thread-{thread} .told")).join(" ")
}

pub fn said(tab: BrowserTab) -> Text { tab.texts(css(".remark")).join("") }

// Takes each of these turns, and closes any tale that lands.
pub fn take_turns(tab: BrowserTab, turns: [(Str, Str)]) {
  for (phrase, story) in turns {
    take_turn(tab, phrase, story)
    while tab.is_visible(css("#tale")) {
      tab.press("escape")
      wait(30s)
    }
  }
}

// Does as Aso says until the game is over.
pub fn follow_hints(tab: BrowserTab) {
  while not tab.is_visible(css(".result")) {
    if tab.is_visible(css("#tale")) {
      tab.press("escape")
    } else {
      tab.click("Hint")
      expect said(tab).contains("“{tab.texts(css("[aria-pressed=true] .phrase"))[0]}”")
      side = sides.first_where(it => said(tab).contains("{it.lower_ascii()} thread"))
      tab.click("{side else "No"} story")
    }

    wait(30s)
  }
}

// These two play deal 2 from its start, against Crafty Anansi.
pub fn win(tab: BrowserTab) {
  take_turns(tab, [
    ("An impatient tortoise", "Left"),
    ("lost a race against a rock", "Center"),
    ("panicked", "Center"),
    ("shrugged and sprouted", "Left"),
    ("invented trousers", "Center"),
    ("settled down and sold umbrellas", "Right"),
  ])
}

pub fn lose(tab: BrowserTab) {
  take_turns(tab, [
    ("An impatient tortoise", "Left"),
    ("lost a race against a rock", "Left"),
    ("Auntie Python", "Right"),
    ("invented trousers", "Center"),
    ("juggled coconuts", "Right"),
    ("panicked", "Center"),
    ("shrugged and sprouted", "Center"),
  ])
}

pub const three_phrases: List<Card> = [
  Card(:beginning, "My cousin Zoë"),
  Card(:middle, "ate Kɔfi's homework"),
  Card(:ending, "sighed and took the bus"),
]

// The phrase book has to be open.
pub fn add_phrase(tab: BrowserTab, part: Str, typed: Str) {
  tab.click(part)
  tab.type("Your phrase", typed)
  tab.click("Add")
}

pub fn write_book(tab: BrowserTab, cards: [Card]) {
  tab.click("My phrases")
  for card in cards { add_phrase(tab, card.part.name, card.phrase()) }
  tab.click("Close")
}

// The phrases in the book, sorted.
pub fn book_in(tab: BrowserTab) -> List<Text> {
  tab.click("My phrases")
  phrases = tab.texts(css(".written .wording")).sorted()
  tab.click("Close")
  phrases
}

// A browser that's killed can lose its last minute of local storage, so this loses all of it.
pub fn crash(tab: BrowserTab) {
  for key in tab.stored_keys(:local) { tab.store(:local, key, none, is_heard: false) }
  tab.reload()
  tab.click("Turn sound off")
}
