import random
import ./household { Household }
import ./panels/meet { Meet }
import ./panels/sound_strip { SoundStrip }
import ./picture/scene { Scene }
import ./sound/speaker { BrowserSpeaker, Speaker }
import ./stage

with Speaker = BrowserSpeaker {}

fn first_household() -> Household {
  var rng = random.new(Random.bytes(8).load_le64(0))
  Household(:okafor, edit rng)
}

var home = first_household()

view Page() {
  <div class="app dark">
    <header class="masthead"><h1>"Footsteps on the Stairs"</h1></header>
    <main class="layout">
      <div class="theater">
        <Scene/>
        <SoundStrip/>
        if stage.has_no_sound {
          <p class="alert warning" role="alert">"This browser can't play sound."</p>
        }
      </div>
      <Meet household={@home}/>
    </main>
  </div>
}
