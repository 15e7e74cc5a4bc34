// The strip under the scene. It draws the sound that's being heard, or says what to listen for.
import storage
import ../gait { Trait }
import ../picture/trace { Legend, Trace }
import ../session
import ../stage { Show }

// With this on, the game can be played by eye.
live shows_sound = storage.slot("shows-sound", false)

fn show_sound(is_shown: Bool) { @shows_sound.set(is_shown) }

pub view SoundStrip() {
  <section
    class="strip"
    class.can-wait={session.screen != :meet and not @shows_sound.value}
    aria-label="The sound"
  >
    if stage.show is some(show) {
      <header>
        <span class="caption">{caption(show)}</span>
        if show.is_lit or @shows_sound.value { <Legend/> }
        if not show.is_lit {
          <label>
            <input
              type="checkbox"
              role="switch"
              checked={@shows_sound.value}
              on.change={show_sound(checked)}
            />
            "Show the sound"
          </label>
        }
      </header>
      if show.is_lit or @shows_sound.value { <Lanes show={show}/> } else { <Guide/> }
    } else {
      <header><span class="caption">"Shoes can change. These four things never do."</span></header>
      <Guide/>
    }
    if stage.has_no_sound {
      <p class="alert warning" role="alert">
        "This browser can't play sound. In the dark, turn on “Show the sound” to play by eye."
      </p>
    }
  </section>
}

fn caption(show: Show) -> Text {
  if show.is_lit { return show.visit.setting.look() }
  if @shows_sound.value { return "You hear {show.visit.setting.noise()}" }
  if stage.is_walking { "Someone is on the stairs…" } else { "They're at your door." }
}

view Lanes(show: Show) {
  <div class="lanes">
    <div class="lane-names"><span>"Noise"</span><span>"Rhythm"</span></div>
    <Trace gait={show.visit.walker.gait(show.household)} wave={stage.wave} time={stage.time}/>
  </div>
}

table explain(quality: Trait) -> Str {
  :pace       => "How quickly does one step follow another?"
  :unevenness => "Is it tick, tick, tick, or long, short, long, short?"
  :roll       => "Is each step one slap, or a slow ka-thunk?"
  :scuff      => "Does the sole drag, shhh, before it lands?"
}

view Guide() {
  <dl class="guide">
    for quality in Trait.all {
      <div><dt>{quality.label}</dt><dd>{explain(quality)}</dd></div>
    }
  </dl>
}
