// Where you write your own phrases.
import widgets/dialog { Dialog }
import ./art/spider { Spider }
import ./hand { LooseCard }
import ./phrase_book
import ./play
import ./preferences
import ./remarks { Verdict }
import ./rules/book { book_limit, sample_tale }
import ./rules/card { Card, Part }
import ./rules/phrases { latest_edition }

table explanation(part: Part) -> Str {
  :beginning => "says who the story is about, like “A tortoise”."
  :middle    => "is one thing that they did, like “sneezed”."
  :ending    => "is two more, joined by “and”, like “bowed and vanished”."
}

pub view MyPhrases(on.close) {
  var part = Part.beginning
  var typed = ""
  var verdict = Verdict.unjudged
  live remark = remarks.about_verdict(@verdict)
  live cards = phrase_book.book.cards
  live offers = phrase_book.book.offers(play.history.deal.own)

  fn add(chosen: Part, phrase: Str) {
    phrase_book.add(chosen, phrase) catch refusal {
      @verdict = :refused(refusal)
      Window.scroll_into_view("verdict")
      return
    }

    @verdict = :added
  }

  fn add_typed() {
    Window.focus("typed")

    // The second half of a double click finds the field that the first half emptied.
    if @typed.is_empty() and @verdict == :added { return }
    add(@part, @typed)
    if @verdict == :added { @typed = "" }
  }

  fn remove(card: Card) {
    phrase_book.remove(card)
    @verdict = :unjudged
  }

  <Dialog class="page book" aria-label="Your phrase book" on.close={on.close()}>
    <header>
      <h2>"Phrase book"</h2>
      <button on.click={on.close()}>"Close"</button>
    </header>
    <form on.submit={add_typed()}>
      <fieldset aria-label="Part">
        for choice in Part.all {
          <label class={choice.name}>
            <input
              type="radio"
              name="part"
              aria-label={choice.name}
              aria-description={explanation(choice)}
              checked={@part == choice}
              on.change={@part = choice}
            />
            <span><mark>{choice.name}</mark>" {explanation(choice)}"</span>
          </label>
        }
      </fieldset>
      <div class="entry">
        <input
          id="typed"
          aria-label="Your phrase"
          placeholder="Type your {@part.name}"
          autocomplete="off"
          autofocus
          value={edit @typed}
          on.input={@verdict = :unjudged}
        />
        <button class="primary" disabled={phrase_book.is_loading}>"Add"</button>
      </div>
    </form>
    <div class="verdict" id="verdict">
      <Spider class="judge" face={@remark.face} counted={0} is_hauling={false}/>
      <p role="status">{@remark.text}</p>
    </div>
    if acceptable(@part, @typed) is some(card) {
      <div class="preview"><LooseCard card={card}/><p class="sample">{sample_tale(card)}</p></div>
    }
    if not phrase_book.is_loading and not @offers.is_empty() {
      <section class="offers" aria-label="From this game" tabindex="-1">
        <h3>"From this game"</h3>
        <Phrases cards={@offers} verb="Keep" on.choose={add(value.part, value.phrase())}/>
      </section>
    }
    <section class="written" aria-label="In your book" tabindex="-1">
      <h3>"In your book: {@cards.size} of {book_limit}"</h3>
      <label>
        <input
          type="checkbox"
          role="switch"
          checked={preferences.deals_own}
          on.change={preferences.set_deals_own(checked)}
        />
        "Deal my phrases"
      </label>
      if @cards.is_empty() { <p>"You haven't written any yet."</p> }
      <Phrases cards={@cards.reversed()} verb="Remove" on.choose={remove(value)}/>
    </section>
  </Dialog>
}

fn acceptable(part: Part, typed: Str) -> Card? {
  phrase_book.book.judge(part, typed, latest_edition) catch _ { return none }
}

view Phrases(cards: [Card], verb: Str, on.choose: Card) {
  <ul>
    for card in cards key card.phrase() {
      <li class={card.part.name}>
        <div>
          <p class="wording">{card.phrase()}</p>
          <small>"{card.part.name}, drops {card.drop()}"</small>
        </div>
        <button aria-label="{verb} {card.phrase()}" on.click={on.choose(card)}>{verb}</button>
      </li>
    }
  </ul>
}
