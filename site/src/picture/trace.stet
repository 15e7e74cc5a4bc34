// A walk drawn along a line of time. Across the page, one unit is one millisecond.
import ../gait { Gait, step_count }
import ../sound/track { Track }

// How many milliseconds of the sound each point of its drawing stands for.
const wave_span = 4

// The outline of a track's loudness, as a path that's mirrored about y = 0.
pub fn wave_path(track: Track) -> Text {
  // The square root lets a quiet scuff show beside a loud heel.
  heights = track.outline(wave_span).map(level => (0.5 + 26.0 * level.sqrt()).to_fixed(1))
  var path = "M 0 0"
  for i, height in heights { path.add(" L {i * wave_span} -{height}") }
  for i, height in reverse heights { path.add(" L {i * wave_span} {height}") }
  path + " Z"
}

const trace_length = 3600.0

// The noise of a walk above its rhythm, drawn as far as `time` and scrolling like a seismograph.
pub view Trace(gait: Gait, wave: Str, time: F64) {
  live start = max(0.0, time - trace_length)

  <svg
    class="trace"
    viewBox="{@start.to_fixed(0)} 0 {trace_length} 100"
    preserveAspectRatio="none"
    role="img"
    aria-label="The noise of the walk, above its rhythm"
  >
    <path class="wave" d={wave} transform="translate(0 28)"/>
    <g transform="translate(0 96)"><Marks gait={gait} steps={step_count}/></g>
    <rect class="future" x={time} width={trace_length} height="100"/>
  </svg>
}

// Three steps of a walk, at the same scale for everyone, so that two walks can be compared.
pub view Signature(gait: Gait) {
  <svg class="signature" viewBox="280 -30 2100 30" preserveAspectRatio="none" aria-hidden="true">
    <g><Marks gait={gait} steps={3}/></g>
  </svg>
}

// A tall bar for each heel, a short one for its toe, and a low strip for its scuff.
view Marks(gait: Gait, steps: Int) {
  for step in 0..steps {
    fall = gait.footfall(step)
    <rect class="scuff" x={fall.scuff_at} y="-8" width={fall.heel_at - fall.scuff_at} height="8"/>
    <rect class="heel" x={fall.heel_at} y="-30" width="22" height="30"/>
    <rect class="toe" x={fall.toe_at} y="-18" width="22" height="18"/>
  }
}

pub view Legend() {
  <span class="legend">
    <span><i class="scuff"></i>"scuff"</span>
    <span><i class="heel"></i>"heel"</span>
    <span><i class="toe"></i>"toe"</span>
  </span>
}
