// The strip under the scene, which shows the sound that's being heard.
import ../picture/trace { Legend, Trace }
import ../stage

pub view SoundStrip() {
  <section class="strip" aria-label="The sound">
    if stage.show is some(show) and show.is_lit {
      <header><span class="caption">{show.visit.setting.look()}</span><Legend/></header>
      <div class="lanes">
        <div class="lane-names"><span>"Noise"</span><span>"Rhythm"</span></div>
        <Trace gait={show.visit.walker.gait(show.household)} wave={stage.wave} time={stage.time}/>
      </div>
    } else if stage.show is not none {
      <p class="hush">"Someone is on the stairs…"</p>
    } else {
      <p class="hush">"The house is quiet."</p>
    }
    if stage.has_no_sound {
      <p class="alert warning" role="alert">"This browser can't play sound."</p>
    }
  </section>
}
