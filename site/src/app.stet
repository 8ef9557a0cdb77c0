import ./art/crayon { CrayonFilters }
import ./art/lettering { Lettering }
import ./art/scenery { Ground, Sky, Village }
import ./hand { Hand, HisDrops }
import ./host { Host }
import ./keys
import ./play
import ./result { Result }
import ./rules/game { story_count }
import ./rules/story { Player }
import ./tale { Tale }
import ./thread { Thread }
import ./toolbar { Toolbar }

view Page() {
  <main class="light" on.keydown={keys.press(event)}>
    <CrayonFilters/>
    <Sky/>
    <div class="scene" class.dealing={play.phase == :dealing}>
      <h1>
        <span class="sr-only">"Anansi Counts Every Word"</span>
        <Lettering class="name" text="ANANSI"/>
        <Lettering class="motto" text="COUNTS EVERY WORD"/>
      </h1>
      <Host/>
      <Village class="village" class.covered={play.phase != :over and is_tall(:you)}/>
      <Village class="village mirrored" class.covered={is_tall(:anansi)}/>
      <div class="yours">
        if play.phase == :over { <Result/> } else { <Hand player={:you}/> }
      </div>
      <div class="glance"><HisDrops/></div>
      <div class="threads">
        for place in 0..story_count { <Thread place={place}/> }
      </div>
      <div class="his"><Hand player={:anansi}/></div>
    </div>
    <div class="earth"><Ground/></div>
    <footer><Toolbar/></footer>
    if play.phase is :telling(place) {
      <Tale story={play.game.stories[place]} on.close={play.close_tale()}/>
    }
  </main>
}

// Whether a hand still reaches down to the village behind it.
fn is_tall(player: Player) -> Bool { play.game.hands.of(player).size > 6 }
