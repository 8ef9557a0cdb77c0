import test_tabs { css, wait }
import ./visits { open_address, told }

with test_tabs

test "an address that someone has kept still opens the game that they played" {
  tab = open_address("/?deal=1001&moves=1a3a5a1b4b0c2c0b2c3c3b")
  wait(30s)
  expect tab.texts(css(".final")) == ["You 3, Anansi 0"]
  expect told(tab, 0)
    == "The second loudest frog in Ghana ate eleven hot peppers, blushed and eloped."
}
