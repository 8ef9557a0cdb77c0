// Games that have the second edition's phrases in them.
import test_tabs { css, open_tab }
import ./rules/card { Card }
import ./rules/phrases
import ./visits { follow_hints, open_address, open_game, take_turn, write_book }

with test_tabs

test "a new deal can hold some of the twelve, which a friend gets too, and Aso wins it" {
  set_time_limit(120s)
  tab = open_game()
  if each(false, true) { write_book(tab, [Card(:beginning, "My cousin Zoë")]) }
  tab.type("Anansi's mood", "Legendary Anansi")
  tab.click("New deal")
  dealt = tab.texts(css(".phrase"))
  expect phrases.additions(:second).any(card => dealt.has(card.phrase()))
  expect open_tab(tab.address(), browser: "friend").texts(css(".phrase")) == dealt
  follow_hints(tab)
  expect tab.texts(css(".result h2")) == ["You win"]
}

test "old and new phrases land one story, in which Uncle Frog rides as the frog" {
  tab = open_address("/?deal=v2.21633.end&moves=0a4a1a0b")
  expect tab.attribute(css("#thread-0 .hero"), "data-hero") == "frog"
  take_turn(tab, "laughed and ran away", "Left")
  expect tab.texts(css("#tale"))
    == ["Uncle Frog challenged a pumpkin to a duel, sneezed, laughed and ran away."]
  expect tab.texts(css(".sum")) == ["2 + 6 + 1 + 4 words = 13 knots"]
  expect tab.attribute(css("dialog .hero"), "data-hero") == "frog"
}
