import random
import test_tabs { BrowserTab, css, wait }
import ./referee { Referee, read_hands }
import ./rules/deal { Deal, draw }
import ./rules/samples { random_book }
import ./visits { address_of, open_game, scores, sides, take_turn, tallies, told }

with test_tabs

fn written_moves(tab: BrowserTab) -> Text { tab.address().cut_text("&moves=").1 else "" }

// Has the referee judge each new move in the address, and reads and closes any tale that lands.
fn catch_up(tab: BrowserTab, edit referee: Referee) {
  while written_moves(tab) != referee.moves {
    rest = written_moves(tab).strip_prefix(referee.moves) else panic("an earlier move has changed")
    place = Int(rest[1] - 'a')
    referee.play(Int(rest[0] - '0'), place)
    if referee.lines[place].keeper is some(keeper) {
      expect tab.texts(css("#tale")) == [referee.lines[place].tale()]
      expect tab.texts(css("dialog h2"))
        == [["You keep this story!", "Anansi keeps this story"][keeper]]
      tab.press("escape")
      wait(60s)
    }
  }
}

fn expect_page_to_show(tab: BrowserTab, referee: Referee) {
  is_over = referee.mover() is none
  for place, line in referee.lines {
    is_hauled = is_over and line.keeper is none
    expect told(tab, place) == line.tale()
    expect tab.count(css("#thread-{place} .knot")) == line.knots
    style = tab.attribute(css("#thread-{place} .cord"), "style") else ""
    expect "{style};".contains("--height: {if is_hauled { line.knots } else { line.height() }};")
    expect tallies(tab)[place] == match line.keeper {
      some(keeper) => ["Yours!", "Anansi's"][keeper]
      none if is_hauled => "Hauled up"
      none => "{line.height().with_noun("knot", "knots")} to go"
    }
  }

  (yours, his) = (referee.score(0), referee.score(1))
  if is_over {
    headline = if yours > his { "You win" } else if his > yours { "Anansi wins" } else { "A tie" }
    expect tab.texts(css(".result h2, .final")) == [headline, "You {yours}, Anansi {his}"]
  } else {
    expect referee.mover() == 0 and read_hands(tab) == referee.hands
    expect scores(tab) == [yours, his].map(score => "{score.with_noun("story", "stories")} kept")
    expect tab.texts(css(".drop"))
      == tab.texts(css(".phrase")).map(phrase => "{phrase.words().list().size}")
  }
}

test "a referee agrees with the page for a whole game, with mistakes, Take back and reloads" {
  set_time_limit(120s)
  number = each(0..18)
  var rng = random.new(number)
  tab = open_game(deal: 9_001 * number)
  if number >= 12 {
    own = if number < 16 { draw(random_book(edit rng), edit rng) } else { [] }
    deal = Deal { edition: if number < 15 { :first } else { :second }, seed: u32(number), own }
    tab.visit(address_of(deal))
  }

  tab.type("Anansi's mood", "{["Sleepy", "Crafty", "Legendary"][number % 3]} Anansi")
  var referee = Referee(tab), before_your_cards = List<Referee>()
  while rng.choice(referee.choices(0)) is some(fair) {
    match rng.below(8) {
      0 => tab.reload()
      1 => if before_your_cards.pop() is some(earlier) {
        tab.click("Take back")
        referee = earlier
      }
      step => {
        (card, place) = if step == 2 {
          (rng.below(referee.hands[0].size), rng.below(3))
        } else {
          fair
        }

        take_turn(tab, referee.hands[0][card].text, sides[place])
        if referee.choices(0).has((card, place)) {
          expect written_moves(tab).starts_with("{referee.moves}{card}{["a", "b", "c"][place]}")
          before_your_cards.push(referee)
          wait(60s)
          catch_up(tab, edit referee)
        } else {
          // A card that's refused stays in the air until it's put down.
          tab.click(referee.hands[0][card].text)
        }
      }
    }

    expect written_moves(tab) == referee.moves
    expect_page_to_show(tab, referee)
  }

  expect tab.is_visible(css(".result"))
}
