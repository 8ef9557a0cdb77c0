// The buttons along the ground.
import icons { Icon }
import widgets/dialog
import ./help { Help }
import ./my_phrases { MyPhrases }
import ./play
import ./preferences
import ./rules/tactics { Mood }
import ./storybook { Storybook }

action ask_for_new_deal() {
  skip if running

  is_under_way = play.history.has_begun() and play.game.turn is not none
  if not is_under_way
      or await dialog.confirm(
        "Leave this game unfinished?",
        accept: "Deal again",
        decline: "Keep playing",
      ) {
    play.new_deal()
  }
}

pub view Toolbar() {
  var shows_storybook = false
  var shows_phrases = false
  var shows_help = false

  <div class="toolbar">
    <div class="tools">
      <button disabled={play.phase != :choosing} on.click={play.ask_aso()}>
        <Icon name={icons.lightbulb}/>"Hint"
      </button>
      <button disabled={not play.can_take_back} on.click={play.take_back()}>
        <Icon name={icons.undo_2}/>"Take back"
      </button>
    </div>
    <div class="tools">
      <select
        aria-label="Anansi's mood"
        value={preferences.mood}
        on.change={preferences.set_mood(value)}
      >
        for mood in Mood.all { <option value={mood.name}>"{mood.label} Anansi"</option> }
      </select>
      <button on.click={ask_for_new_deal()}><Icon name={icons.shuffle}/>"New deal"</button>
      <button on.click={@shows_storybook = true}><Icon name={icons.book_open}/>"Storybook"</button>
      <button on.click={@shows_phrases = true}><Icon name={icons.pencil}/>"My phrases"</button>
      <button on.click={@shows_help = true}><Icon name={icons.scroll_text}/>"Rules"</button>
      <button
        aria-label={if preferences.is_muted { "Turn sound on" } else { "Turn sound off" }}
        on.click={preferences.toggle_sound()}
      >
        <Icon name={if preferences.is_muted { icons.volume_x } else { icons.volume_2 }}/>
      </button>
    </div>
  </div>
  if @shows_storybook { <Storybook on.close={@shows_storybook = false}/> }
  if @shows_phrases { <MyPhrases on.close={@shows_phrases = false}/> }
  if @shows_help { <Help on.close={@shows_help = false}/> }
  <dialog.ConfirmDialog/>
}
