// A player's cards, which lie face up.
import ./breadth { breadth }
import ./play
import ./rules/card { Card, Part }
import ./rules/story { Player }

pub view Hand(player: Player) {
  live cards = play.game.hands.of(player)
  live title = if player == :you { "Your hand" } else { "Anansi's hand" }

  <section class="hand {player.name}" aria-label={@title} tabindex="-1">
    <header class.active={play.game.turn == player}>
      <h2>{@title}</h2>
      <p class="score">"{play.game.score(player).with_noun("story", "stories")} kept"</p>
    </header>
    <ul>
      for place, card in @cards key card.phrase() {
        <li class={card.part.name} class.playing={play.count?.card == card}>
          if player == :you {
            <YourCard card={card} place={place}/>
          } else {
            <div class="phrase-card" role="presentation" on.click={play.touch_his_card()}>
              <Face card={card}/>
            </div>
          }
        </li>
      }
    </ul>
  </section>
}

// All that you need of his hand for counting ahead, in one line, for a screen that it's off.
pub view HisDrops() {
  <p class="his-drops">
    <b>"He holds "</b>
    if play.game.hands.his.is_empty() { "no cards" }
    for part in Part.all {
      cards = play.game.hands.his.filter(card => card.part == part)
      if cards.is_empty() { continue }
      <span class={part.name}>
        "{part.name}{if cards.size > 1 { "s" } else { "" }} "
        for card in cards key card.phrase() { <span class="pip">"{card.drop()} "</span> }
      </span>
    }
  </p>
}

view YourCard(card: Card, place: Size) {
  <button
    class="plain phrase-card"
    class.idle={not play.game.has_room_for(card)}
    aria-label={card.phrase()}
    aria-description="{card.part.name}, {card.drop().with_noun("word", "words")}"
    aria-pressed={play.held == place}
    aria-disabled={not play.can_pick}
    draggable={play.can_pick}
    on.dragstart={play.pick_up(place)}
    on.click={if play.held == place { play.put_down() } else { play.pick_up(place) }}
  >
    <Face card={card}/>
  </button>
}

// A card that isn't in a hand.
pub view LooseCard(card: Card) {
  <div class="phrase-card loose {card.part.name}"><Face card={card}/></div>
}

view Face(card: Card) {
  <span class="drop">"{card.drop()}"</span>
  <span class="part">
    {card.part.name}
    if card.part == :ending { <i class="flag"></i> }
  </span>
  <span class="phrase">
    for i, word in card.words key i {
      if i > 0 { " " }
      <span style.--letters={breadth(word)}>{word}</span>
    }
  </span>
}
