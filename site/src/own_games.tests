// Games that have a player's own phrases in them.
import test_tabs { BrowserTab, css, open_tab, wait }
import ./rules/card { Card, Part }
import ./rules/deal { Deal }
import ./rules/phrases { latest_edition }
import ./rules/samples { cards_of }
import ./visits {
  address_of, book_in, follow_hints, open_address, game_in, open_game, said, take_turn, tallies,
  three_phrases, told, write_book,
}

with test_tabs

fn with_three_phrases() -> BrowserTab {
  tab = open_game()
  write_book(tab, three_phrases)
  tab
}

// The phrases in the two hands that aren't his, sorted.
fn own_phrases(tab: BrowserTab) -> List<Text> {
  his = phrases.all_cards(latest_edition)
  shown = tab.texts(css(".hand .phrase"))
  expect Set.of(shown).size == 20
  shown.filter(phrase => not his.any(card => card.phrase() == phrase)).sorted()
}

test "every new deal has your phrases, however it comes about" {
  tab = with_three_phrases()
  match each("New deal", "/", "/?deal=soup") {
    "New deal" => tab.click("New deal")
    address => tab.visit(address)
  }

  expect own_phrases(tab) == three_phrases.map(card => card.phrase())
  for player in ["you", "anansi"] {
    expect ["beginning", "middle", "ending"].map(part => tab.count(css(".hand.{player} li.{part}")))
      == [2, 4, 4]
  }
}

test "a numbered deal has only his phrases, whatever is in the book" {
  tab = with_three_phrases()
  tab.visit("/?deal=77")
  expect tallies(tab) == ["17 knots to go", "14 knots to go", "13 knots to go"]
  expect own_phrases(tab).is_empty() and tab.address() == "/?deal=77&moves="
}

test "the switch starts on and is remembered, and with it off a deal has only his phrases" {
  tab = with_three_phrases()
  tab.click("My phrases")
  expect tab.is_checked("Deal my phrases")
  tab.click("Deal my phrases")
  tab.visit("/")
  for _ in 0..2 {
    expect own_phrases(tab).is_empty()
    expect tab.address().trim_prefix("/?deal=v2.").trim_suffix(".end&moves=").to_int() is not none
    tab.click("New deal")
  }

  tab.click("My phrases")
  expect not tab.is_checked("Deal my phrases")
  tab.click("Deal my phrases")
  tab.click("Close")
  expect own_phrases(tab).is_empty()
  tab.click("New deal")
  expect own_phrases(tab).size == 3
}

test "the address has the game's phrases, and none of your others" {
  tab = open_game()
  names: List<Text> = ["Abena", "Efua", "Kwame", "Yaw"]
  write_book(tab, names.map(name => Card(:beginning, name)))
  var seen = Set<Text>()
  for _ in 0..6 {
    tab.click("New deal")
    sent = names.filter(name => tab.address().contains(name))
    expect sent.size == 2 and sent == own_phrases(tab)
    for name in sent { seen.add(name) }
  }

  expect seen.size == 4
}

test "with your phrases too, doing as Aso says beats the legendary Anansi" {
  set_time_limit(120s)
  tab = with_three_phrases()
  tab.type("Anansi's mood", "Legendary Anansi")
  tab.click("New deal")
  follow_hints(tab)
  expect tab.texts(css(".result h2")) == ["You win"]
  tab.click("Play a new deal")
  expect own_phrases(tab).size == 3 and said(tab).starts_with("Three more stories")
}

test "a deal from a full book has two, four and four of them, and can be won" {
  set_time_limit(480s)
  tab = open_game()
  cards = Part.all.flat_map(part => cards_of(part, 20, 8))
  write_book(tab, cards)
  tab.type("Anansi's mood", "Legendary Anansi")
  tab.click("New deal")
  shown = own_phrases(tab)
  dealt = cards.filter(card => shown.has(card.phrase()))
  expect Part.all.map(part => dealt.count(card => card.part == part)) == [2, 4, 4]
  follow_hints(tab)
  expect tab.texts(css(".result h2")) == ["You win"]
}

test "emptying the book doesn't change a game under way" {
  tab = with_three_phrases()
  tab.click("New deal")
  scene = css(".hand, .thread")
  dealt = tab.texts(scene)
  take_turn(tab, game_in(tab).hands.yours[0].phrase(), "Left")
  (answered, address) = (tab.texts(scene), tab.address())
  tab.click("My phrases")
  for card in three_phrases { tab.click("Remove {card.phrase()}") }
  tab.click("Close")
  expect tab.texts(scene) == answered
  tab.reload()
  wait(30s)
  expect tab.texts(scene) == answered and tab.address() == address
  tab.click("Take back")
  expect tab.texts(scene) == dealt and dealt != answered
}

test "a friend gets the same game, and is offered its phrases" {
  set_time_limit(120s)
  tab = with_three_phrases()
  tab.click("New deal")
  take_turn(tab, game_in(tab).hands.yours[0].phrase(), "Left")

  friend = open_tab("/", browser: "friend")
  write_book(friend, [Card(:middle, "fed the moon")])
  friend.visit(tab.address())
  expect friend.texts(css(".hand, .thread")) == tab.texts(css(".hand, .thread"))
  expect book_in(friend) == ["fed the moon"]

  friend.click("My phrases")
  expect friend.texts(css(".offers .wording")) == three_phrases.map(card => card.phrase())
  friend.click("Keep My cousin Zoë")
  expect friend.texts(css(".offers .wording")) == ["ate Kɔfi's homework", "sighed and took the bus"]
  friend.reload()
  expect book_in(friend) == ["My cousin Zoë", "fed the moon"]

  tab.click("My phrases")
  expect not tab.is_visible(css(".offers"))
}

test "a stranger rides on the thread, in the tale and in the storybook" {
  deal = Deal { edition: :first, seed: 25, own: three_phrases }
  tab = open_address(address_of(deal, moves: "0b1a0c3c2c1a"))
  expect tab.attribute(css("#thread-2 .hero"), "data-hero") == "stranger"
  take_turn(tab, "yawned and became king", "Right")
  tale = "My cousin Zoë rode a porcupine to market, argued with an echo, yawned and became king."
  expect tab.texts(css("#tale")) == [tale]
  expect tab.attribute(css("dialog .hero"), "data-hero") == "stranger"
  tab.reload()
  tab.click("Storybook")
  expect tab.texts(css("dialog li")) == [tale]
  expect tab.attribute(css("dialog .hero"), "data-hero") == "stranger"
}

test "the first character that a beginning names by a whole word is the one who rides" {
  tab = open_address("/?deal=v2.77.b-A-frog-on-a-tortoise.b-The-goat%27s-dentist.end&moves=1a1b")
  expect told(tab, 0) == "The goat's dentist" and told(tab, 1) == "A frog on a tortoise"
  expect tab.attribute(css("#thread-0 .hero"), "data-hero") == "stranger"
  expect tab.attribute(css("#thread-1 .hero"), "data-hero") == "frog"
  expect tallies(tab) == ["15 knots to go", "11 knots to go", "15 knots to go"]
}
