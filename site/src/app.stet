import ./picture/dog { Dog }
import ./picture/house { Room, Stairwell }

view Page() {
  <div class="app dark">
    <header class="masthead"><h1>"Footsteps on the Stairs"</h1></header>
    <main>
      <svg
        class="scene"
        viewBox="0 0 960 560"
        role="img"
        aria-label="An old dog lies behind a closed door."
      >
        <Stairwell floor={:wood} is_lit={true}></Stairwell>
        <Room is_hall_lit={true} is_open={false}/>
        <Dog mood={:dozing}/>
      </svg>
    </main>
  </div>
}
