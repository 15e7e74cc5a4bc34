import random
import ./household { Household }
import ./picture/dog { Dog }
import ./picture/house { Room, Stairwell }
import ./picture/person { Person }
import ./setting { Setting }
import ./visit { Visit }

fn first_household() -> Household {
  var rng = random.new(Random.bytes(8).load_le64(0))
  Household(:okafor, edit rng)
}

var home = first_household()

view Page() {
  <div class="app dark">
    <header class="masthead"><h1>"Footsteps on the Stairs"</h1></header>
    <main>
      <svg
        class="scene"
        viewBox="0 0 960 560"
        role="img"
        aria-label="An old dog lies behind a closed door."
      >
        <Stairwell floor={:wood} is_lit={true}>
          <Person
            visit={Visit { walker: :member(:gran), setting: Setting { shoes: :slippers } }}
            household={@home}
            time={3000.0}
          />
        </Stairwell>
        <Room is_hall_lit={true} is_open={false}/>
        <Dog mood={:dozing}/>
      </svg>
    </main>
  </div>
}
