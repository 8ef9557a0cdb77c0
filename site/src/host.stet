// Anansi, and what he's saying.
import ./art/spider { Spider }
import ./play

const numbers = ["One", "two", "three", "four", "five", "six", "seven", "eight"]

pub view Host() {
  live counted = play.count?.counted else 0

  <div class="host" id="host">
    <div class="bubble">
      <p class="remark" role="status">{play.remark.text}</p>
      <p class="prompt">{prompt()}</p>
    </div>
    <Spider
      class="spider"
      face={play.remark.face}
      counted={@counted}
      is_hauling={play.phase == :over}
    />
  </div>
}

// What's going on, or what you can do about it.
fn prompt() -> Text {
  match play.phase {
    :choosing => match play.held_card {
      none => "Your turn. Pick a card from your hand."
      some(card) if play.game.has_room_for(card) => "Now pick a thread to hang it on."
      some(_) => "That card fits nowhere just now. Try another."
    }
    :counting(count) => "{numbers[..count.counted].join(", ")}…"
    :pondering => "Anansi is counting ahead…"
    :telling(_) => "A story has landed!"
    :stuck | :over => "Neither of you can move, so the game is over."
  }
}
