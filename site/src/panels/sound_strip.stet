// The strip under the scene. It draws the sound that's being heard, or says what to listen for.
import ../gait { Trait }
import ../picture/trace { Legend, Trace }
import ../screens
import ../stage { Show }

pub view SoundStrip() {
  <section
    class="strip"
    class.can-wait={screens.current != :meet and not stage.shows_sound}
    class.by-eye={screens.phase is :listening(_) and stage.shows_sound}
    aria-label="The sound"
  >
    if stage.show is some(show) {
      <header>
        <span class="caption">{caption(show)}</span>
        if show.is_lit or stage.shows_sound { <Legend/> }
        if not show.is_lit {
          <label>
            <input
              type="checkbox"
              role="switch"
              checked={stage.shows_sound}
              on.change={stage.show_sound(checked)}
            />
            "Show the sound"
          </label>
        }
      </header>
      if show.is_lit or stage.shows_sound { <Lanes show={show}/> } else { <Guide/> }
    } else {
      <header><span class="caption">"Shoes can change. These four things never do."</span></header>
      <Guide/>
    }
    if stage.has_no_sound {
      <p id="no-sound" class="alert warning" role="alert">
        "This browser can't play sound. In the dark, turn on “Show the sound” to play by eye."
      </p>
    }
  </section>
}

fn caption(show: Show) -> Text {
  if show.is_lit { return show.visit.setting.look() }
  if stage.shows_sound { return "You hear {show.visit.setting.noise()}" }
  if stage.is_walking { "Someone is on the stairs…" } else { "They're at your door." }
}

view Lanes(show: Show) {
  <div id="drawing" class="lanes">
    <div class="lane-names"><span>"Noise"</span><span>"Rhythm"</span></div>
    <Trace gait={show.visit.walker.gait(show.household)} wave={stage.wave} time={stage.time}/>
  </div>
}

table explain(quality: Trait) -> Str {
  :pace       => "How quickly does one step follow another?"
  :unevenness => "Is it tick, tick, tick, or long, short, long, short?"
  :roll       => "Is each step one slap, or a slow ka-thunk?"
  :scuff      => "Does the sole drag, shhh, before it lands?"
}

view Guide() {
  <dl class="guide">
    for quality in Trait.all {
      <div><dt>{quality.label}</dt><dd>{explain(quality)}</dd></div>
    }
  </dl>
}
