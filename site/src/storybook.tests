import random
import test_tabs { BrowserTab, css, role, wait }
import ./rules/tactics { best_move }
import ./visits { crash, game_in, lose, open_game, take_turn, take_turns, turn_for, win }

with test_tabs

fn read_book(tab: BrowserTab) -> List<Text> {
  tab.click("Storybook")
  tales = tab.texts(css("dialog li"))
  expect tab.is_visible(css(".blank")) == tales.is_empty()
  tab.click("Close")
  tales
}

test "your stories are kept once each, newest first, for your next visit" {
  tab = open_game()
  expect read_book(tab).is_empty()
  win(tab)
  tab.click("Take back")
  take_turns(tab, [("settled down and sold umbrellas", "Right")])
  expect read_book(open_game()) == [
    "Somebody's goat climbed the tallest palm for no good reason, settled down and sold umbrellas.",
    "An impatient tortoise counted every star except the small ones, shrugged and sprouted.",
  ]
}

test "Anansi's stories aren't yours to keep" {
  tab = open_game()
  lose(tab)
  expect read_book(tab) == [
    "An ambitious yam fell into the fufu, invented trousers, taught the mosquitoes opera, panicked, shrugged and sprouted.",
  ]
}

test "two tabs that are open at once both add to the storybook" {
  (first, second) = (open_game(), open_game())
  win(first)
  lose(second)
  expect read_book(first).map(tale => tale.words().list()[..2].join(" "))
    == ["An ambitious", "Somebody's goat", "An impatient"]
  expect read_book(second) == read_book(first)
}

test "a game can be won though the browser can save nothing more" {
  tab = open_game()
  tab.set_storage_full(true)
  win(tab)
  expect tab.texts(css(".final")) == ["You 2, Anansi 0"]
  expect read_book(tab).size == 2
}

test "you're told of a story that couldn't be saved, and it's saved once there's room" {
  tab = open_game()
  tab.set_storage_full(true)
  lose(tab)
  expect tab.has_text(role(:alert), "couldn't be saved")
  tab.set_storage_full(false)
  while tab.is_enabled("Take back") { tab.click("Take back") }
  win(tab)
  tab.reload()
  expect read_book(tab).size == 3
}

test "a story that you have just landed outlasts a crash" {
  tab = open_game()
  win(tab)
  crash(tab)
  expect read_book(tab).size == 2
}

test "a story that can't be read, as one from a later version, takes no other with it" {
  tab = open_game()
  win(tab)
  [goat, tortoise] = read_book(tab) else panic("a win has two stories")
  saved = tab.stored_file("tales/{tortoise}") else panic("it was saved")
  tab.store_file("tales/{tortoise}", saved.text().replace(`"tortoise"`, `"lion"`).bytes)
  tab.reload()
  expect read_book(tab) == [goat]
}

test "the stories that an earlier version saved are still there, once each" {
  yam = "A yam bowed and vanished."
  tortoise =
    "An impatient tortoise counted every star except the small ones, shrugged and sprouted."
  tab = open_game()
  entries = [Entry { hero: :yam, tale: yam }, Entry { hero: :tortoise, tale: tortoise }]
  tab.store(:local, "storybook", json.encode(entries))
  tab.reload()
  expect read_book(tab) == [tortoise, yam]
  win(tab)
  expect read_book(tab)[1..] == [tortoise, yam]
  tab.click("Storybook")
  expect tab.attribute(css("dialog li:first-child .hero"), "data-hero") == "goat"
  expect tab.attribute(css("dialog li:last-child .hero"), "data-hero") == "yam"
}

test "whatever happens between landings, the book has just your stories, newest first" {
  set_time_limit(120s)
  var rng = random.new(each(0..4)), landed = List<Text>()
  tab = open_game()
  for _ in 0..3 {
    tab.visit("/?deal={rng.below(100_000)}")
    while not tab.is_visible(css(".result")) {
      game = game_in(tab)
      (phrase, story) = turn_for(game, best_move(game, 20) else panic("it's your turn"))
      take_turn(tab, phrase, story)
      while tab.is_visible(css("#tale")) {
        tale = tab.texts(css("#tale")).join("")
        if tab.is_visible("Keep it") and not landed.has(tale) { landed.insert(0, tale) }
        match rng.below(3) {
          0 => crash(tab)
          1 => tab.reload()
          else => tab.press("escape")
        }

        if rng.below(4) == 0 { tab.click("Take back") }
        expect read_book(tab) == landed
        wait(30s)
      }
    }
  }

  expect landed.size >= 3
}
