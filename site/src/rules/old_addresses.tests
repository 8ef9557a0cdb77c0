// An address that opens a game today opens that same game for good. It holds only a deal's name
// and the places of the cards played, so his phrases, the dealing and the notation are part of it.
//
// If one of these fails, undo the change, and don't record a new fingerprint. Other phrases or
// another way of dealing need a new kind of address, beside this one.
import codec
import random { Rng }
import sha256
import ./card { Card }
import ./deal { Deal, draw }
import ./deal_name
import ./game { Game }
import ./history { History }
import ./phrases { Edition }
import ./samples { numbered, played_out, random_book }
import ./stacked { stacked_deal }

fn fingerprint(lines: [Text]) -> Text { codec.hex(sha256.sha256(lines.join("\n"))[..8]) }

fn listed(cards: [Card]) -> Text {
  cards.map(card => "{card.part.name}: {card.phrase()}").join("; ")
}

test "no phrase is reworded, added, removed or moved, or addresses that people have kept would open other games" {
  deck = Edition.first.deck()
  piles = deck.beginnings + [deck.middles, deck.endings]
  expect fingerprint(piles.map(pile => listed(pile))) == "b865ff43cad0a9e9"
}

// Many of those that the page draws from, and some of those that can only be typed.
const pinned_deals: List<(List<Int>, Text)> = [
  (List.filled_by(200, i => i), "c9bf5e6eca294951"),
  (List.filled_by(200, i => 99_999 - 499 * i), "3b963cfe776dcc03"),
  (List.filled_by(99, i => 100_000 + 43_383_001 * i) + [Int(u32.max_value())], "1b0b7ed6b7720c27"),
  // These take from 44 to 52 shuffles, where most take a few.
  ([1_514, 55_368, 58_721], "0bd925a35bb56a80"),
]

// The threads with all that's on them, and both hands in order.
fn described(game: Game) -> Text {
  threads = game.stories.map(story => "{story.length} knots: {listed(story.cards)}")
  (threads + [listed(game.hands.yours), listed(game.hands.his)]).join("\n")
}

// Covers each of these deals, and the game that a whole address for it opens.
fn fingerprint_of_deals(seeds: [Int]) -> Text {
  var lines = List<Text>()
  for seed in seeds {
    var history = History(numbered(seed)), rng = random.new(seed)
    lines.push(described(history.game))
    history = played_out(history, edit rng)
    lines.push("{history.notation()} leads to {described(history.game)}")
  }

  fingerprint(lines)
}

test "the dealing and the notation never change, or addresses that people have kept would open other games" {
  set_time_limit(120s)
  for (seeds, recorded) in pinned_deals { expect fingerprint_of_deals(seeds) == recorded }
}

fn random_name(edition: Edition, edit rng: Rng) -> Text {
  seed = u32(rng.below(100_000))
  deal_name.write(Deal { edition, seed, own: draw(random_book(edit rng), edit rng) })
}

fn opened(name: Str) -> History {
  History(deal_name.read(name) else panic("{name} no longer opens"))
}

test "deals with a player's phrases never change, or addresses that people have kept would open other games" {
  set_time_limit(120s)
  var lines = List<Text>(), rng = random.new(0)
  for _ in 0..150 {
    name = random_name(:first, edit rng)
    var history = opened(name)
    lines.push("{name} opens {described(history.game)}")
    history = played_out(history, edit rng)
    lines.push("{history.notation()} leads to {described(history.game)}")
  }

  expect fingerprint(lines) == "fd6aa391784380cb"
}

// Players could write these before they were his.
const since_his: List<Text> = [
  "b-Uncle-Frog.b-A-hungry-goat.m-danced.m-lost-a-shoe.m-challenged-a-pumpkin-to-a-duel",
  "e-apologized-and-exploded.e-laughed-and-ran-away.e-sighed-and-went-home",
  "e-grew-wise-and-forgot-everything.e-told-the-story-and-took-the-credit",
  "b-An-elephant-on-a-bicycle.b-DANCED.e-sailed-away-and-sent-the-moon-a-postcard",
]

test "deals with phrases that have since become his never change, or addresses that people have kept would open other games" {
  var lines = List<Text>()
  for number, cards in since_his {
    lines.push(described(opened("own.{number}.{cards}.end").game))
  }

  expect fingerprint(lines) == "11068d91d84607c8"
}

test "the second edition's phrases and deals never change, or addresses that people have kept would open other games" {
  set_time_limit(120s)
  var lines: List<Text> = [listed(phrases.additions(:second))], rng = random.new(0)

  // Deal 78868 takes 67 shuffles, which is the most of any that the page draws from.
  var names = List.filled_by(150, i => "v2.{671 * i}.end") + ["v2.78868.end", "v2.4294967295.end"]
  for i in 0..20 { names.push("v2.{i}.{since_his[i % since_his.size]}.end") }
  for _ in 0..80 { names.push(random_name(:second, edit rng)) }
  for name in names { lines.push("{name} opens {described(opened(name).game)}") }
  expect fingerprint(lines) == "797a2cef0ef4c9d0"
}

test "stacked deals never change, or addresses that people have kept would open other games" {
  var lines = List<Text>(), rng = random.new(0)
  for _ in 0..50 {
    lines.push(described(stacked_deal(draw(random_book(edit rng), edit rng))))
  }

  expect fingerprint(lines) == "b231864af80a83fa"
}

// This follows Unicode's capitals, which a later version of Stet may add to.
test "the letters that can start a sent phrase never change, or addresses that people have kept wouldn't open" {
  var names = List<Text>()
  for code in 0..0x300 {
    for part in ["b", "m"] { names.push("own.0.{part}-{Char.of(u32(code)) else ' '}.end") }
  }

  expect fingerprint(names.filter(name => deal_name.read(name) is not none)) == "5387a50975c7d9e8"
}
