// The whole picture, drawn from what's on the stage.
import ../gait { Gait }
import ../screens
import ../stage
import ../vigil
import ./dog { Dog, Mood }
import ./house { Room, Stairwell }
import ./person { Person }
import ./pose { steps_taken }
import ./stairs { spot }

pub view Scene() {
  live is_lit =
    stage.show?.is_lit else (screens.current is not :evening(_) or vigil.results is not none)
  live is_door_open = stage.reaction is some(:thump | :puzzled | :sheepish)
  live mood = if stage.reaction is some(felt) {
    Mood.reacting(felt)
  } else if stage.show is none {
    Mood.dozing
  } else {
    Mood.listening
  }

  <svg
    class="scene"
    viewBox="0 0 960 560"
    role="img"
    aria-label="An old dog lies behind a door at the top of the stairs."
  >
    <Stairwell floor={stage.show?.visit.setting.floor else :wood} is_lit={@is_lit}>
      if stage.show is some(show) {
        if show.is_lit {
          <Person visit={show.visit} household={show.household} time={stage.time}/>
        } else {
          <Ripples gait={show.visit.walker.gait(show.household)}/>
        }
      }
    </Stairwell>
    <Room is_hall_lit={@is_lit} is_open={@is_door_open}/>
    <Dog mood={@mood}/>
  </svg>
}

// In the dark, all that shows of a walker is a ring and a print where each heel lands.
view Ripples(gait: Gait) {
  live steps = steps_taken(gait, stage.time)

  for step in 0..@steps {
    <circle class="ripple" cx={spot(step).x + 12.0} cy={spot(step).y} r="60"/>
    <ellipse class="print" cx={spot(step).x + 12.0} cy={spot(step).y - 3.0} rx="8" ry="3"/>
  }
}
