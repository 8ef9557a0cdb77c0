// A plain model of the game, written from the brief. It shares no code with the rules, and knows
// only what a player could read on the page.
import test_tabs { BrowserTab, css }

pub data Phrase { part: Text, text: Text }

// A player is 0 for you and 1 for Anansi.
pub data Line { knots: Int, phrases: List<Phrase> = [], keeper: Int? = none }

pub data Referee {
  hands: List<List<Phrase>>,
  lines: List<Line>,
  due: Int = 0,
  // Each move so far, as the address writes it.
  moves: Text = "",
}

pub fn read_hands(tab: BrowserTab) -> List<List<Phrase>> {
  ["you", "anansi"].map(player => {
    parts = tab.texts(css(".hand.{player} .part"))
    texts = tab.texts(css(".hand.{player} .phrase"))
    List.filled_by(texts.size, i => Phrase { part: parts[i], text: texts[i] })
  })
}

pub fn Referee.new(tab: BrowserTab) -> Referee {
  lines = [0, 1, 2].map(place => Line { knots: tab.count(css("#thread-{place} .knot")) })
  Referee { hands: read_hands(tab), lines }
}

pub fn Line.tale(self) -> Text {
  @phrases
    .map(phrase => match phrase.part {
      "middle" => "{phrase.text},"
      "ending" => "{phrase.text}."
      else => phrase.text
    })
    .join(" ")
}

pub fn Line.height(self) -> Int { @knots - @tale().words().list().size }

fn Line.takes(self, phrase: Phrase) -> Bool {
  left = @height() - phrase.text.words().list().size
  @phrases.is_empty() == (phrase.part == "beginning")
    and if phrase.part == "ending" { left == 0 } else { left > 0 }
}

// Each card that a player could play, with the line that it could go on.
pub fn Referee.choices(self, player: Int) -> List<(Int, Int)> {
  var choices = List<(Int, Int)>()
  for card, phrase in @hands[player] {
    for place, line in @lines {
      if line.takes(phrase) { choices.push((card, place)) }
    }
  }

  choices
}

pub fn Referee.mover(self) -> Int? {
  [@due, 1 - @due].first_where(player => not @choices(player).is_empty())
}

pub fn Referee.play(edit self, card: Int, place: Int) {
  mover = @mover() else panic("a card was played after the game had ended")
  expect @choices(mover).has((card, place))
  phrase = @hands[mover].remove(card)
  if phrase.part == "ending" { @lines[place].keeper = mover }
  @lines[place].phrases.push(phrase)
  @due = 1 - mover
  @moves += "{card}{["a", "b", "c"][place]}"
}

pub fn Referee.score(self, player: Int) -> Int { @lines.count(line => line.keeper == player) }
