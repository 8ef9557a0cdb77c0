// Every story that you have ever landed, kept in this browser.
import json { Json }
import storage
import widgets/dialog { Dialog }
import ./art/heroes { Basket, hero_or_stranger }
import ./rules/phrases { Hero, hero_of }
import ./rules/story { Story }

data Entry { hero: Hero?, tale: Text }
Entry is Json

data Landing { landed: Moment, entry: Entry }
Landing is Json

// Each tale is the key of its own record. So it's on disk at once, and one that can't be read
// takes no other with it.
live landings = storage.records<Landing>("tales")

// Earlier versions kept the whole book in one slot, which is still read but never written.
live old_book = storage.slot("storybook", List<Entry>())

// Landing the same tale again, as after Take back, doesn't add it twice.
pub fn keep(story: Story) {
  proved require story.keeper == :you

  entry = Entry { hero: hero_of(story.cards), tale: story.tale() }
  if not @landings.all.has(entry.tale) {
    @landings.set(entry.tale, Landing { landed: Clock.now(), entry })
  }
}

pub view Storybook(on.close) {
  live entries = @old_book.value.filter(entry => not @landings.all.has(entry.tale))
    + @landings.all.values().sorted_by(landing => landing.landed).map(landing => landing.entry)

  <Dialog class="page" aria-label="Your storybook" on.close={on.close()}>
    <header>
      <h2>"Your storybook"</h2>
      <button class="primary" on.click={on.close()}>"Close"</button>
    </header>
    if @entries.is_empty() {
      <p class="blank">
        <Basket class="portrait" rider={:nobody}/>
        "The pages are blank so far. Land a story, and it will be written here."
      </p>
    } else {
      <ol>
        for i, entry in @entries.reversed() key i {
          <li><Basket class="portrait" rider={hero_or_stranger(entry.hero)}/>{entry.tale}</li>
        }
      </ol>
    }
  </Dialog>
}
