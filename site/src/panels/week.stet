// The findings of all the finished evenings together, and the way to start again.
import ../evening { Evening }
import ../game { Game }
import ../moving
import ../report
import ../screens
import ./findings { Findings }

pub view Week(game: Game) {
  live attempts = game.finished_attempts()

  <section class="panel">
    <h2 id="heading">"Your week with {game.household.family.title}"</h2>
    <div class="evenings">
      for evening in Evening.all { <EveningButton game={game} evening={evening}/> }
    </div>
    if @attempts.is_empty() {
      <p class="note">
        "Finish an evening, and this will show whether you're learning the walks or only the shoes."
      </p>
    } else {
      <Findings attempts={@attempts} household={game.household}/>
    }
    <button on.click={moving.ask_to_move(moving.next_household())}>"Meet a new family"</button>
  </section>
}

view EveningButton(game: Game, evening: Evening) {
  <button class="plain tile" on.click={screens.open(:evening(evening))}>
    <small>"{evening.day.first_bytes(3)} "</small>
    if game.finished_block(evening) is some(block) {
      score = report.score(block.attempts())
      <strong>"{score.right}/{score.total}"</strong>
    } else {
      <strong>"–"</strong>
    }
  </button>
}
