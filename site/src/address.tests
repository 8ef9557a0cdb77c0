import random
import test_tabs { becomes_true, css, open_tab, wait }
import ./remarks { greeting }
import ./rules/samples { numbered, played_out }
import ./visits { open_address, open_game, put, said, scores, tallies, told }

with test_tabs

const welcome_back = "There you are! I haven't touched a thing."
const blew_away = "Part of that address blew away, so here is as much as I could read."
const unreadable = "I couldn't read that address, so here is a fresh deal."

test "an address that someone has kept still opens the game that they played" {
  tab = open_address("/?deal=1001&moves=1a3a5a1b4b0c2c0b2c3c3b")
  wait(30s)
  expect tab.texts(css(".final")) == ["You 3, Anansi 0"]
  expect told(tab, 0)
    == "The second loudest frog in Ghana ate eleven hot peppers, blushed and eloped."
}

test "a reload returns a card that's still being counted" {
  tab = open_game()
  put(tab, "An impatient tortoise", "Left")
  expect becomes_true(10s, () => tab.is_visible("One, two…"))
  tab.reload()
  expect tab.count(css(".hand.you li")) == 10 and tab.address() == "/?deal=2&moves="
  expect tallies(tab) == ["13 knots to go", "17 knots to go", "15 knots to go"]
  expect said(tab).starts_with("Akwaaba, welcome!")
}

test "a reload in the middle of Anansi's turn loses nothing" {
  tab = open_game()
  put(tab, "Auntie Python", "Right")
  wait(2s)
  tab.reload()
  wait(30s)
  expect told(tab, 2) == "Auntie Python fell into the fufu,"
  expect tab.address() == "/?deal=2&moves=0c2c"
}

test "a reload closes his tale, and leaves him the story" {
  set_time_limit(120s)
  tab = open_address("/?deal=v2.172.end&moves=0a5a0b1c3a")
  expect becomes_true(30s, () => tab.is_visible(css("#tale")))
  tab.reload()
  expect not tab.is_visible(css("#tale")) and said(tab) == welcome_back
  expect tallies(tab) == ["Anansi's", "12 knots to go", "12 knots to go"]
  expect scores(tab) == ["0 stories kept", "1 story kept"]
  tab.click("Storybook")
  expect tab.is_visible(css(".blank"))
}

test "a mangled address still gives a game" {
  tab = open_tab(each("/", "/?deal=-1", "/?deal=soup&moves=0a", "/?deal=2&moves=9z"))
  expect tab.count(css(".phrase")) == 20
}

test "he says when an address has lost moves, and a reload finds it whole" {
  tab = open_address(each("/?deal=77&moves=1c1a9z3a", "/?deal=77&moves=1c1a0"))
  expect tallies(tab) == ["13 knots to go", "14 knots to go", "8 knots to go"]
  expect said(tab) == blew_away
  tab.reload()
  expect said(tab) == welcome_back
}

test "he says so even if no move is left" {
  tab = open_address("/?deal=77&moves=9z")
  expect tallies(tab) == ["17 knots to go", "14 knots to go", "13 knots to go"]
  expect said(tab) == blew_away
}

test "he says when he couldn't read the deal" {
  tab = open_address("/?deal=77x&moves=1c1a")
  expect tab.count(css(".phrase")) == 20 and tab.count(css(".told")) == 0
  expect said(tab) == unreadable
}

test "however a game's moves are damaged, he says so just when he has dropped some" {
  set_time_limit(120s)
  var rng = random.new(each(0..4))
  history = played_out(History(numbered(rng.below(100_000))), edit rng)
  whole = history.notation()
  tab = open_game()
  for junk in [
    "", "", "", "0", "a", "1b", "9z", "0A", ".", "%20", "%C3%A9", "%E0%A4%A", "&moves=9z",
  ] {
    // The junk takes the place of some of the moves, which may be none or all of them.
    from = rng.between(0, whole.size)
    to = rng.between(from, whole.size)
    sent = "/?deal={history.deal.seed}&moves={whole[..from]}{junk}{whole[to..]}"
    tab.visit(sent)
    expect sent.starts_with(tab.address())
    expect (said(tab) == blew_away) == (tab.address() != sent)
  }
}

test "he opens by saying how much of the address he could follow" {
  set_time_limit(120s)
  tab = open_game()
  for deal in ["", "soup", "-1", "7.0", "7%207", "%zz", "4294967296", "99999999999999999999"] {
    tab.visit("/?deal={deal}")
    expect said(tab) == unreadable
  }

  for (address, opening) in [
    ("/", greeting.text[..]),
    ("/?moves=1c1a", greeting.text[..]),
    ("/?deal=77", greeting.text[..]),
    ("/?deal=4294967295&moves=", greeting.text[..]),
    ("/?deal=77&moves=1c1a", welcome_back),
    ("/?moves=%31c1a&deal=077&from=chat#top", welcome_back),
    ("/?deal=77&moves=&moves=1c1a", blew_away),
    ("/?deal=77&deal=78", blew_away),
  ] {
    tab.visit(address)
    expect said(tab) == opening
  }
}

const with_phrases =
  "/?deal=own.77.b-My-cousin-Zo%C3%AB.m-ate-K%C9%94fi%27s-homework.e-sighed-and-took-the-bus.end"

test "an address brings its own phrases" {
  tab = open_address(with_phrases)
  for phrase in ["My cousin Zoë", "ate Kɔfi's homework", "sighed and took the bus"] {
    expect tab.texts(css(".phrase")).has(phrase)
  }

  expect said(tab) == greeting.text and tab.address() == "{with_phrases}&moves="
}

test "he can't read an address that's cut short anywhere in its phrases" {
  set_time_limit(120s)
  tab = open_game()
  for size in "/?deal=".size + each(0..4)..with_phrases.size by 4 {
    tab.visit(with_phrases[..size])
    expect said(tab) == unreadable and tab.count(css(".phrase")) == 20
  }
}

test "he can't read an address whose phrases couldn't have been written and dealt" {
  listed = each("m-ran-all-the-way-to-the-big-blue-sea", "b-Ama.b-Kofi.b-Yaw", "m-ran.m-ran")
  expect said(open_address("/?deal=own.77.{listed}.end&moves=")) == unreadable
}

test "with its phrases whole, an address's damaged moves are followed up to the fault" {
  tab = open_address("{with_phrases}&moves=0a0b9z")
  expect said(tab) == blew_away and tab.address() == "{with_phrases}&moves=0a0b"
}
