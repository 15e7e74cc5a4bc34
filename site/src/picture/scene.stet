// The whole picture, drawn from what's on the stage.
import ../stage
import ./dog { Dog, Mood }
import ./house { Room, Stairwell }
import ./person { Person }

pub view Scene() {
  live is_lit = stage.show?.is_lit else true
  live mood = if stage.show is none { Mood.dozing } else { Mood.listening }

  <svg
    class="scene"
    viewBox="0 0 960 560"
    role="img"
    aria-label="An old dog lies behind a closed door, at the top of the stairs."
  >
    <Stairwell floor={stage.show?.visit.setting.floor else :wood} is_lit={@is_lit}>
      if stage.show is some(show) {
        <Person visit={show.visit} household={show.household} time={stage.time}/>
      }
    </Stairwell>
    <Room is_hall_lit={@is_lit} is_open={false}/>
    <Dog mood={@mood}/>
  </svg>
}
