// The rules, as they're told to a player.
import widgets/dialog { Dialog }
import widgets/shortcuts
import ./keys

pub view Help(on.close) {
  <Dialog class="page" aria-label="How to play" on.close={on.close()}>
    <header>
      <h2>"How to play"</h2>
      <button class="primary" on.click={on.close()}>"Close"</button>
    </header>
    <ol>
      <li>
        <b>"Take turns adding a card to any story. "</b>
        "It drops one knot for every word, so “A tortoise” lowers it two."
      </li>
      <li>
        <b>"Tell it in order: "</b>
        "one "
        <mark class="beginning">"beginning"</mark>
        ", any number of "
        <mark class="middle">"middles"</mark>
        ", and then an " <mark class="ending">"ending"</mark> "."
      </li>
      <li>
        <b>"Land it exactly with an ending, and you keep it. "</b>
        "Only an ending may touch the ground, and nothing may sink below."
      </li>
      <li>
        <b>"Count ahead. "</b>
        "A star "
        <i class="flag you"></i>
        " marks each knot that you could land from, and a diamond "
        <i class="flag anansi"></i>
        " marks his. Don't leave him a story on a diamond! If one is there, spoil it with a middle."
      </li>
      <li>
        <b>"You must play if you can. "</b>
        "When neither of you can, he hauls up the unfinished stories, and the most kept wins."
      </li>
    </ol>
    <p>
      "Sleepy Anansi never thinks about your reply. Crafty Anansi counts three cards ahead, and Legendary Anansi counts to the very end. Even so, every deal can be won."
    </p>
    <shortcuts.Sheet class="wide-only" commands={keys.commands}/>
  </Dialog>
}
