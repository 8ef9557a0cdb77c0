import random
import ./deal { draw }
import ./samples { random_book }

test "a deal's name reads back, and no start of it names a deal" {
  var rng = random.new(each(0..100))
  (seed, own) = (u32(rng.below(100_000)), draw(random_book(edit rng), edit rng))
  deal = Deal { edition: each(Edition.all), seed, own }
  name = write(deal)
  expect read(name) == deal
  for size in 0..name.size { expect read(name.first_bytes(size)) is none }
}

test "with only his phrases, a second edition's name isn't a number, and nor is any start of it" {
  (first, second) = (Deal { edition: :first, seed: 77 }, Deal { edition: :second, seed: 77 })
  expect write(first) == "77" and read("77") == first
  name = write(second)
  expect name == "v2.77.end" and read(name) == second
  for size in 0..name.size { expect read(name[..size]) is none }
  expect read(
    each("v2.end", "v2..end", "v2.77..end", "v2.-1.end", "v2.4294967296.end", "v3.77.end")
  ) is none
}

test "a phrase isn't taken for the end of the name" {
  expect read("own.7.m-end.b-End-o'Kɔ.end")
    == Deal { edition: :first, seed: 7, own: [Card(:middle, "end"), Card(:beginning, "End o'Kɔ")] }
  expect read("own.7.m-end") is none
}

test "a name can't have phrases that couldn't have been written and dealt" {
  expect read("own.7.b-Ama.b-Kofi.m-a.m-b.m-c.m-ran-all-the-way-to-the-big-sea.end") is not none
  for listed in [
    "", "m", "m-", "x-ran", "m-ran.", "m-ate-3-yams", "m-extraordinarily",
    "m-ran-all-the-way-to-the-big-blue-sea", "e-went-home", "b-Kofi-and-Ama", "m-sneezed",
    "m-ran.m-ran", "b-Ran.m-ran", "b-Ama.b-Kofi.b-Yaw", "m-a.m-b.m-c.m-d.m-e",
    "e-a-and-b.e-a-and-c.e-a-and-d.e-a-and-e.e-a-and-f",
    "b-ama", "m-Ran", "m-ran--off", "m-ran off", "m-ate-Ama’s",
  ] {
    expect read("own.7.{listed}.end") is none and read("v2.7.{listed}.end") is none
  }

  expect read(each("own.7.end", "own..m-ran.end", "own.4294967296.m-ran.end")) is none
}

test "whatever is put into a name, it no longer names that deal" (junk: Text, place: u8) {
  name = each("own.7.b-Ama.e-ran-and-hid.end", "v2.7.b-Ama.end", "v2.7.end")
  at = place % name.size
  expect (read("{name[..at]}{junk}{name[at..]}") == read(name)) == junk.is_empty()
}
