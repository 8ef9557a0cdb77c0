import test_tabs { css, wait }
import ./visits { open_game, told }

with test_tabs

test "a card can be dragged to a thread, even if it was picked up already" {
  tab = open_game()
  tab.click(each("Auntie Python", "panicked"))
  tab.drag("Auntie Python", "Right story")
  wait(30s)
  expect told(tab, 2) == "Auntie Python fell into the fufu,"
}

test "a card that's dropped anywhere else isn't played" {
  tab = open_game()
  tab.drag("Auntie Python", css("h1"))
  wait(30s)
  expect tab.count(css(".phrase")) == 20
}
