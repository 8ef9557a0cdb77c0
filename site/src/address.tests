import test_tabs { css, wait }
import ./visits { open_address, said, tallies, told }

with test_tabs

const untouched = "There you are! I haven't touched a thing."
const blew_away = "Part of that address blew away, so here is as much as I could read."
const unreadable = "I couldn't read that address, so here is a fresh deal."

test "an address that someone has kept still opens the game that they played" {
  tab = open_address("/?deal=1001&moves=1a3a5a1b4b0c2c0b2c3c3b")
  wait(30s)
  expect tab.texts(css(".final")) == ["You 3, Anansi 0"]
  expect told(tab, 0)
    == "The second loudest frog in Ghana ate eleven hot peppers, blushed and eloped."
}

test "he says when an address has lost moves, and a reload finds it whole" {
  tab = open_address(each("/?deal=77&moves=1c1a9z3a", "/?deal=77&moves=1c1a0"))
  expect tallies(tab) == ["13 knots to go", "14 knots to go", "8 knots to go"]
  expect said(tab) == blew_away
  tab.reload()
  expect said(tab) == untouched
}

test "he says so even if no move is left" {
  tab = open_address("/?deal=77&moves=9z")
  expect tallies(tab) == ["17 knots to go", "14 knots to go", "13 knots to go"]
  expect said(tab) == blew_away
}

test "he says when he couldn't read the deal" {
  tab = open_address("/?deal=77x&moves=1c1a")
  expect tab.count(css(".phrase")) == 20 and tab.count(css(".told")) == 0
  expect said(tab) == unreadable
}
