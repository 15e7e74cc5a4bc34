// The strip under the scene, which shows the sound that's being heard.
import ../picture/trace { Legend, Trace }
import ../stage

pub view SoundStrip() {
  <section class="strip" aria-label="The sound">
    if stage.show is some(show) {
      <header><span class="caption">{show.visit.setting.look()}</span><Legend/></header>
      <div class="lanes">
        <div class="lane-names"><span>"Noise"</span><span>"Rhythm"</span></div>
        <Trace gait={show.visit.walker.gait(show.household)} wave={stage.wave} time={stage.time}/>
      </div>
    } else {
      <p class="hush">"The house is quiet."</p>
    }
  </section>
}
