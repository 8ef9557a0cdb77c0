// A story on its thread. Each word is written beside the knot that it lowered the story to.
import ./art/heroes { Basket }
import ./art/scenery { Cloud }
import ./play
import ./rules/card { Card }
import ./rules/phrases { hero_of }
import ./rules/story { Player, Story }

const names = ["Left story", "Center story", "Right story"]

pub view Thread(place: Size) {
  live story = play.game.stories[place]
  live fitting_card: Card? = if play.held_card is some(card) and @story.takes(card) {
    card
  } else {
    none
  }

  <section
    class="thread"
    class.kept={@story.keeper is not none}
    class.you={@story.keeper == :you}
    class.anansi={@story.keeper == :anansi}
    id="thread-{place}"
    class.inviting={@fitting_card is not none}
  >
    <div class="cord" style.--length={@story.length} style.--height={@story.height}>
      <Cloud class="cloud"/>
      <Knots story={@story}/>
      <Words story={@story} coming={@fitting_card}/>
      <div class="basket"><Basket class="rider" rider={hero_of(@story.cards)}/></div>
    </div>
    <p class="tally" id="tally-{place}">{tally(@story, @fitting_card)}</p>
    <button
      class="plain cover"
      aria-label={names[place]}
      aria-describedby="tally-{place}"
      on.click={play.add_to(place)}
    ></button>
  </section>
}

fn tally(story: Story, coming: Card?) -> Text {
  if coming is some(card) {
    return "{story.height} − {card.drop()} = {story.height - card.drop()}"
  }

  match story.keeper {
    some(:you) => "Yours!"
    some(:anansi) => "Anansi's"
    none => "{story.height.with_noun("knot", "knots")} to go"
  }
}

// The knots from the top down, each numbered with its height.
view Knots(story: Story) {
  <ol class="knots" aria-hidden="true">
    for height in reverse 0..story.length {
      <li class="knot" class.passed={height >= story.height}>
        if 0 < height < story.height {
          <span class="height">"{height}"</span>
          <Flags height={height}/>
        }
      </li>
    }
  </ol>
}

// A flag for each player who holds an ending that would land from this height.
view Flags(height: Int) {
  <span class="flags">
    for player in Player.all {
      if play.game.has_ending(player, height) {
        <i class="flag {player.name}" data-height="{height}"></i>
      }
    }
  </span>
}

// The words so far, and then faintly those of a card that may come next.
view Words(story: Story, coming: Card?) {
  <p class="words">
    for i, card in story.cards key i {
      for j, word in card.punctuated() key j {
        <span class="word told {card.part.name}">"{word} "</span>
      }
    }
    if coming is some(card) {
      for j, word in card.punctuated() key j {
        <span class="word faint {card.part.name}">"{word} "</span>
      }
    }
  </p>
}
