import test_tabs { becomes_true, css, wait }
import ./visits { open_game, put, said, take_turn, tallies, told }

with test_tabs

test "both hands lie face up, and each card's number is the words printed on it" {
  tab = open_game()
  expect tab.texts(css(".hand.you .drop")).join(" ") == "2 3 1 2 2 6 3 5 6 7"
  expect tab.texts(css(".hand.anansi .drop")).join(" ") == "2 3 4 4 7 8 4 4 5 6"
  printed = tab.texts(css(".phrase")).map(phrase => "{phrase.words().list().size}")
  expect printed == tab.texts(css(".drop"))
}

test "each thread has as many knots as it says" {
  tab = open_game()
  expect tallies(tab) == ["13 knots to go", "17 knots to go", "15 knots to go"]
  expect [0, 1, 2].map(place => tab.count(css("#thread-{place} .knot"))) == [13, 17, 15]
  expect tab.texts(css("#thread-0 .height")).join(" ") == "12 11 10 9 8 7 6 5 4 3 2 1"
}

test "a card that's picked up shows its sum wherever it fits, until it's put down" {
  tab = open_game()
  tab.click("An impatient tortoise")
  expect tallies(tab) == ["13 − 3 = 10", "17 − 3 = 14", "15 − 3 = 12"]
  expect tab.texts(css("#thread-1 .faint")) == ["An", "impatient", "tortoise"]
  tab.click("An impatient tortoise")
  expect tallies(tab) == ["13 knots to go", "17 knots to go", "15 knots to go"]
}

test "you and Anansi build a story together" {
  tab = open_game()
  take_turn(tab, "Auntie Python", "Right")
  expect told(tab, 2) == "Auntie Python fell into the fufu,"
  expect tallies(tab) == ["13 knots to go", "17 knots to go", "9 knots to go"]
  expect tab.count(css(".hand.you li")) == 9 and tab.count(css(".hand.anansi li")) == 9
  tab.click("panicked")
  expect tallies(tab) == ["13 knots to go", "17 knots to go", "9 − 1 = 8"]
}

test "the first story in README.md lands as it's shown there" {
  tab = open_game()
  expect tallies(tab)[2] == "15 knots to go"
  take_turn(tab, "Auntie Python", "Right")
  expect tallies(tab)[2] == "9 knots to go"
  take_turn(tab, "lost a race against a rock", "Right")
  expect tallies(tab)[2] == "3 knots to go" and told(tab, 0) == "An ambitious yam"
  take_turn(tab, "shrugged and sprouted", "Right")
  expect tab.texts(css("#tale"))
    == ["Auntie Python fell into the fufu, lost a race against a rock, shrugged and sprouted."]
  tab.click("Keep it")
  expect tallies(tab)[2] == "Yours!"
}

test "flags mark the knots that each player's endings land from" {
  tab = open_game()
  for height in 1..13 {
    expect tab.count(css("#thread-0 .knot .flag.you[data-height='{height}']"))
      == [3, 5, 6, 7].count(it => it == height)
    expect tab.count(css("#thread-0 .knot .flag.anansi[data-height='{height}']"))
      == [4, 5, 6].count(it => it == height)
  }
}

test "the hero rides in a basket, which hangs at the story's knot" {
  tab = open_game()
  expect tab.count(css(".hero")) == 0
  take_turn(tab, "Auntie Python", "Right")
  expect tab.attribute(css("#thread-2 .hero"), "data-hero") == "python"
  basket = tab.bounding_box(css("#thread-2 .basket"))
  sixth_knot = tab.bounding_box(css("#thread-2 .knot:nth-child(6)"))
  expect (basket.y + basket.height - (sixth_knot.y + sixth_knot.height / 2.0)).abs() < 2.0
}

test "Anansi lifts a leg for each word, as the story passes each knot" {
  tab = open_game()
  put(tab, "An impatient tortoise", "Left")
  wait(700ms)
  expect tab.texts(css(".leg.lifted")) == ["1", "2"] and tab.is_visible("One, two…")
  expect told(tab, 0) == "An impatient"
  expect (tab.attribute(css("#thread-0 .cord"), "style") else "").contains("--height: 11")
  wait(320ms)
  expect tab.texts(css(".leg.lifted")) == ["1", "2", "3"]
  wait(1s)
  expect tab.count(css(".leg.lifted")) == 0 and tallies(tab)[0] == "10 knots to go"
}

test "he counts aloud in order, as far as his eighth leg" {
  tab = open_game()
  tab.type("Anansi's mood", "Sleepy Anansi")
  put(tab, "Auntie Python", "Right")
  longest = css(".playing .phrase", text: "climbed the tallest palm for no good reason")
  expect becomes_true(10s, () => tab.is_visible(longest))
  wait(160ms)
  numbers = ["One", "two", "three", "four", "five", "six", "seven", "eight"]
  for counted in 1..=8 {
    wait(320ms)
    expect tab.texts(css(".prompt")) == ["{numbers[..counted].join(", ")}…"]
    expect tab.texts(css(".leg.lifted")).join("") == "12345678"[..counted]
    expect tab.count(css("#thread-2 .told")) == 2 + counted
    expect tab.count(css("#thread-2 .knot.passed")) == 2 + counted
  }
}

test "the hands show whose turn it is, and which card is being counted" {
  tab = open_game()
  expect tab.texts(css(".active h2")) == ["Your hand"]
  put(tab, "Auntie Python", "Right")
  expect tab.texts(css(".playing .phrase")) == ["Auntie Python"]
  wait(3s)
  expect tab.texts(css(".active h2")) == ["Anansi's hand"]
  expect tab.texts(css(".playing .phrase")) == ["fell into the fufu"]
}

test "once your card is counted, he checks the sum and thinks, and Hint has to wait" {
  tab = open_game()
  put(tab, "An impatient tortoise", "Left")
  expect becomes_true(10s, () => tab.is_visible("My turn. Let me see…"))
  expect said(tab) == "13 take away 3 is 10. Ah, Tortoise. We've had some awkward dinners."
  expect tab.is_disabled("Hint") and tab.address() == "/?deal=2&moves=1a"
}

test "hasty clicks don't play a card twice or out of turn" {
  tab = open_game()
  tab.click("Auntie Python")
  tab.double_click("Right story")
  tab.click("Left story")
  wait(2s)
  put(tab, "An impatient tortoise", "Center")
  wait(30s)

  // The card that was picked up during his turn is still in the air.
  expect tallies(tab) == ["13 − 3 = 10", "17 − 3 = 14", "9 knots to go"]
}

test "Anansi explains each mistake, and nothing moves" {
  tab = open_game()
  tab.click("Left story")
  expect said(tab) == "Pick up one of your cards first, and then choose its thread."
  tab.click(css(".phrase", text: "An ambitious yam"))
  expect said(tab) == "Look as long as you like, but those cards are mine."
  put(tab, "panicked", "Left")
  expect said(tab) == "But who is it about? That story needs a beginning first."
  expect tab.is_visible("That card fits nowhere just now. Try another.")

  take_turn(tab, "Auntie Python", "Right")
  expect said(tab).starts_with("13 take away 4 is 9.")
  put(tab, "An impatient tortoise", "Right")
  expect said(tab) == "That story has begun already, and the basket only holds one."
  put(tab, "shrugged and sprouted", "Right")
  expect said(tab) == "3 words, and 9 knots to go. An ending has to reach the ground exactly."

  take_turn(tab, "lost a race against a rock", "Right")
  take_turn(tab, "settled down and sold umbrellas", "Right")
  expect said(tab) == "5 words, and 3 knots to go. That would bury the poor thing!"
  expect tallies(tab) == ["10 knots to go", "17 knots to go", "3 knots to go"]
}

test "a sum carries the flag of whoever could land from where it leaves the story" {
  tab = open_game()
  take_turn(tab, "An impatient tortoise", "Left")
  tab.click("lost a race against a rock")
  expect tallies(tab) == ["10 − 6 = 4", "14 − 6 = 8", "15 knots to go"]
  expect tab.count(css(".tally .flag")) == 1 and tab.count(css("#tally-0 .flag.anansi")) == 1
  expect tab.texts(css(".destination .height")) == ["4", "8"]
}

test "only the cards that fit somewhere are colored in" {
  tab = open_game()
  expect tab.texts(css("button:not(.idle) .phrase")) == ["Auntie Python", "An impatient tortoise"]
  take_turn(tab, "Auntie Python", "Right")
  expect tab.texts(css(".idle .part")) == ["ending", "ending", "ending", "ending"]
}

test "clicking about at random breaks nothing" {
  set_time_limit(120s)
  tab = open_game(deal: each(2, 5))
  tab.run_random_steps(80)
}
