// Every story that you have ever landed, kept in this browser.
import json { Json }
import storage
import widgets/dialog { Dialog }
import ./art/heroes { Basket }
import ./rules/phrases { Hero, hero_of }
import ./rules/story { Story }

data Entry { hero: Hero?, tale: Text }
Entry is Json

live book = storage.slot("storybook", List<Entry>())

// Landing the same tale again, as after Take back, doesn't add it twice.
pub fn keep(story: Story) {
  proved require story.keeper == :you

  entry = Entry { hero: hero_of(story.cards), tale: story.tale() }
  @book.change(entries => if not entries.has(entry) { entries.push(entry) })
}

pub view Storybook(on.close) {
  <Dialog class="page" aria-label="Your storybook" on.close={on.close()}>
    <header>
      <h2>"Your storybook"</h2>
      <button class="primary" on.click={on.close()}>"Close"</button>
    </header>
    if @book.value.is_empty() {
      <p class="blank">
        <Basket class="portrait" rider={none}/>
        "The pages are blank so far. Land a story, and it will be written here."
      </p>
    } else {
      <ol>
        for i, entry in @book.value.reversed() key i {
          <li><Basket class="portrait" rider={entry.hero}/>{entry.tale}</li>
        }
      </ol>
    }
  </Dialog>
}
