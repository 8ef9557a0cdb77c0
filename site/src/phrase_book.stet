// Your own phrases, kept in this browser.
import json { Json }
import storage
import ./rules/book { Book }
import ./rules/card { Card, Part, wording }
import ./rules/phrases { latest_edition }

data Written { added: Moment, part: Part, phrase: Text }
Written is Json

// As in the storybook, each has its own record. So it's on disk at once, and one that can't be read
// takes no other with it.
live saved = storage.records<Written>("phrases")

pub live is_loading = @saved.is_loading
pub live book: Book = salvage(@saved.all.values())

// What's saved may have come from another version, or from two tabs at once, so it's judged again.
// That goes by the first edition, so that you don't lose a phrase that has since become his. A
// record that's refused is skipped, and the rest are kept.
fn salvage(records: [Written]) -> Book {
  var found = Book()
  for record in records.sorted_by(it => it.added) {
    found.add(record.part, record.phrase, :first) catch _ { continue }
  }

  found
}

// Fails with Anansi's Refusal.
pub fn add(part: Part, typed: Str) {
  card = @book.judge(part, typed, latest_edition)
  @saved.set(wording(card), Written { added: Clock.now(), part, phrase: card.phrase() })
}

// A record that this version didn't write may be untidy, or under any key. So this goes by what
// each one reads as, or a second record of the phrase would take the place of the first.
pub fn remove(card: Card) {
  for key, record in copy @saved.all {
    saved_card = Book().judge(record.part, record.phrase, :first) catch _ { continue }
    if wording(saved_card) == wording(card) { @saved.remove(key) }
  }
}
