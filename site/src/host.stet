// Anansi, and what he's saying.
import ./art/spider { Spider }
import ./play

const numbers = ["One", "two", "three", "four", "five", "six", "seven", "eight"]

pub view Host() {
  live counted = play.count?.counted else 0

  <div class="host" id="host">
    <div class="bubble">
      <p class="remark" role="status">{play.remark.text}</p>
      <p class="prompt">
        {prompt()}
        if play.phase == :choosing
            and play.held_card is some(card)
            and play.game.has_room_for(card) {
          <Legend/>
        }
      </p>
    </div>
    <Spider
      class="spider"
      face={play.remark.face}
      counted={@counted}
      is_hauling={play.phase == :over}
    />
  </div>
}

view Legend() {
  <span class="legend">
    " You can land from a "
    <span class="unbroken"><i class="flag you" role="img" aria-label="star"></i>","</span>
    " and I can from a "
    <span class="unbroken"><i class="flag anansi" role="img" aria-label="diamond"></i>"."</span>
  </span>
}

// What's going on, or what you can do about it.
fn prompt() -> Text {
  match play.phase {
    :dealing => "Let me shuffle…"
    :choosing => match play.held_card {
      none if not play.history.has_begun() => "You go first. Pick a green beginning from your hand."
      none => "Your turn. Pick a card from your hand."
      some(card) if play.game.has_room_for(card) => "Now pick a thread."
      some(_) => "That card fits nowhere just now. Try another."
    }
    :counting(count) => "{numbers[..count.counted].join(", ")}…"
    :pondering => "My turn. Let me see…"
    :telling(_) => "A story has landed!"
    :stuck | :over => "Neither of us can move, so the game is over."
  }
}
