// A story that has landed, written out between the words with which Akan tellers open and close.
import widgets/dialog { AlertDialog }
import ./art/heroes { Basket, rider_of }
import ./rules/story { Story }

pub view Tale(story: Story, on.close) {
  live is_yours = story.keeper == :you
  live title = if @is_yours { "You keep this story!" } else { "Anansi keeps this story" }

  // A click or a key that was meant for your next card mustn't close the tale before it has been
  // read. So a click outside does nothing, and the focus starts on the tale and not on the button.
  // It's on the first word, since a browser may scroll to the middle of whatever has the focus.
  <AlertDialog
    class="page telling"
    aria-label={@title}
    aria-describedby="tale"
    on.close={on.close()}
  >
    <article class={if @is_yours { "you" } else { "anansi" }}>
      <div class="sunburst"><Basket class="portrait" rider={rider_of(story.cards)}/></div>
      <h2>{@title}</h2>
      <p class="formula">
        "We do not really mean, we do not really mean, that what we say is true."
      </p>
      <p id="tale">
        for i, word in story.words() key i {
          <span style.--order={i} tabindex="-1" autofocus={i == 0}>"{word} "</span>
        }
      </p>
      <p class="formula">
        "If it be sweet, or if it be not sweet, take some away and let some come back."
      </p>
      <p class="sum">{sum(story)}</p>
    </article>
    <button class="primary" on.click={on.close()}>
      if @is_yours { "Keep it" } else { "Well told, Anansi" }
    </button>
  </AlertDialog>
}

fn sum(story: Story) -> Text {
  "{story.cards.map(card => "{card.drop()}").join(" + ")} words = {story.length} knots"
}
