// A story on its thread. Each word is written beside the knot that it lowered the story to.
import ./art/heroes { Basket, rider_of }
import ./art/scenery { Cloud }
import ./breadth { breadth }
import ./play { Count }
import ./rules/card { Card }
import ./rules/story { Player, Story }

const names = ["Left story", "Center story", "Right story"]

pub view Thread(place: Size) {
  live story = play.game.stories[place]
  live count: Count? = if play.count?.move.story == place { play.count } else { none }
  live counted = @count?.counted else 0
  live offer = offered_card(@story)
  live coming: Card? = if @count is some(count) { count.card } else { @offer }
  live destination = @story.height - (@coming?.drop() else 0)
  live is_hauled = play.phase == :over and @story.keeper is none

  <section
    class="thread"
    class.hauled={@is_hauled}
    class.kept={@story.keeper is not none}
    class.you={@story.keeper == :you}
    class.anansi={@story.keeper == :anansi}
    id="thread-{place}"
    class.inviting={@offer is not none}
  >
    <div
      class="cord"
      style.--length={@story.length}
      style.--height={if @is_hauled { @story.length } else { @story.height - @counted }}
    >
      <Cloud class="cloud"/>
      <Knots length={@story.length} reached={@story.height - @counted} destination={@destination}/>
      <Words story={@story} coming={@coming} counted={@counted}/>
      <div class="basket"><Basket class="rider" rider={rider_of(@story.cards)}/></div>
    </div>
    <p class="tally" id="tally-{place}">
      if @is_hauled {
        "Hauled up"
      } else {
        {tally(@story, @coming)}
        <Flags height={@destination}/>
      }
    </p>
    <button
      class="plain cover"
      aria-label={names[place]}
      aria-describedby="tally-{place}"
      on.click={play.add_to(place)}
      on.drop={if event.files.is_empty() { play.add_to(place) }}
    ></button>
  </section>
}

// The card that you're holding, if you could add it to this story now.
fn offered_card(story: Story) -> Card? {
  card = try play.held_card
  if play.phase == :choosing and story.takes(card) { card } else { none }
}

fn tally(story: Story, coming: Card?) -> Text {
  if coming is some(card) {
    return "{story.height} − {card.drop()} = {story.height - card.drop()}"
  }

  match story.keeper {
    some(:you) => "Yours!"
    some(:anansi) => "Anansi's"
    none => "{story.height.with_noun("knot", "knots")} to go"
  }
}

// The knots from the top down, each numbered with its height.
view Knots(length: Int, reached: Int, destination: Int) {
  <ol class="knots" aria-hidden="true">
    for height in reverse 0..length {
      <li class="knot" class.passed={height >= reached} class.destination={height == destination}>
        if 0 < height < reached {
          <span class="height">"{height}"</span>
          <Flags height={height}/>
        }
      </li>
    }
  </ol>
}

// A flag for each player who holds an ending that would land from this height.
view Flags(height: Int) {
  <span class="flags">
    for player in Player.all {
      if play.game.has_ending(player, height) {
        <i class="flag {player.name}" data-height="{height}"></i>
      }
    }
  </span>
}

// The words so far, and then faintly those of a card that may come next.
view Words(story: Story, coming: Card?, counted: Int) {
  <p class="words">
    for i, card in story.cards key i {
      for j, word in card.punctuated() key j {
        <span class="word told {card.part.name}" style.--letters={breadth(word)}>"{word} "</span>
      }
    }
    if coming is some(card) {
      for j, word in card.punctuated() key j {
        <span
          class="word {card.part.name}"
          class.told={j < counted}
          class.faint={j >= counted}
          style.--letters={breadth(word)}
        >
          "{word} "
        </span>
      }
    }
  </p>
}
