// How the game came out, which is shown in place of your hand.
import ./art/lettering { Lettering }
import ./play
import ./remarks { card_on_thread }
import ./rules/story { Player }

table headline(winner: Player?) -> Str {
  some(:you)    => "You win"
  some(:anansi) => "Anansi wins"
  none          => "A tie"
}

pub view Result() {
  live winner = play.game.leader()
  live slip = play.history.slipped_move()

  // The focus doesn't go to a button, where a key that was meant for another would press it.
  <section
    class="result"
    class.you={@winner == :you}
    class.anansi={@winner == :anansi}
    aria-label="Result"
    tabindex="-1"
    autofocus
  >
    <h2>
      <span class="sr-only">{headline(@winner)}</span>
      <Lettering class="headline" text={headline(@winner).upper_ascii()}/>
    </h2>
    <p class="final">"You {play.game.score(:you)}, Anansi {play.game.score(:anansi)}"</p>
    if @slip is some((card, story)) {
      <p class="slip">"You had a sure win until you played {card_on_thread(card, story)}."</p>
      <button on.click={play.return_to_slip()}>"Try again from there"</button>
    }
    <button class="primary" on.click={play.new_deal()}>"Play a new deal"</button>
  </section>
}
