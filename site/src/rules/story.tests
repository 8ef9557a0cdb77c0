const tortoise = Card(:beginning, "A tortoise")
const moon = Card(:middle, "borrowed the moon without asking")
const sneezed = Card(:middle, "sneezed")
const bowed = Card(:ending, "bowed and vanished")

fn told(length: Int, cards: [Card]) -> Story {
  var story = Story(length)
  for card in cards { story.add(card, :you) }
  story
}

test "a story drops one knot for every word" {
  expect told(12, [tortoise]).height == 10
  expect told(12, [tortoise, moon]).height == 5
}

test "a story takes one beginning, and takes it first" {
  expect Story(12).misfit(moon) == :not_begun
  expect Story(3).misfit(bowed) == :not_begun
  expect told(12, [tortoise]).misfit(tortoise) == :already_begun
}

test "nothing sinks below the ground, and only an ending touches it" {
  expect told(6, [tortoise]).misfit(moon) == :below_ground
  expect told(7, [tortoise]).misfit(moon) == :needs_ending
  expect told(8, [tortoise]).takes(moon)
}

test "an ending has to land exactly" {
  expect told(4, [tortoise]).misfit(bowed) == :below_ground
  expect told(5, [tortoise]).takes(bowed)
  expect told(6, [tortoise]).misfit(bowed) == :falls_short
}

test "whoever ends a story keeps it, no matter who told the rest" {
  var story = told(10, [tortoise, moon])
  expect story.keeper is none
  story.add(bowed, :anansi)
  expect story.keeper == :anansi
  expect story.misfit(sneezed) == :already_kept
}

test "a tale is one sentence, with any number of middles" {
  expect told(5, [tortoise, bowed]).tale() == "A tortoise bowed and vanished."
  expect told(6, [tortoise, sneezed, bowed]).tale() == "A tortoise sneezed, bowed and vanished."
  expect told(11, [tortoise, moon, sneezed, bowed]).tale()
    == "A tortoise borrowed the moon without asking, sneezed, bowed and vanished."
}
