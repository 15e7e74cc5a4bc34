// What some answers show: the verdict, what slipped past, the evidence, and the scores.
import ../block { Attempt }
import ../double_clicks { is_second_half }
import ../gait { Trait }
import ../household { Household }
import ../practice
import ../report { Condition, Evidence, Score, Verdict }
import ../slips
import ../words

table headline(verdict: Verdict) -> Str {
  :rhythm => "You learned the rhythm."
  :nearly => "You're getting the rhythm."
  :shoes  => "You learned the shoes."
  :unsure => "It's all just footsteps, so far."
}

table advice(verdict: Verdict) -> Str {
  :rhythm => "It takes more than a change of shoes to fool you."
  :nearly => "You followed the walk more than the shoes."
  :shoes  => "Try tapping along, and let the noise go by."
  :unsure => "Visit the family again, and start with their pace."
}

pub view Findings(attempts: [Attempt], household: Household) {
  live evidence = report.weigh(attempts)

  <div class="verdict">
    <h3>{headline(@evidence.verdict())}</h3>
    <p class="note">{advice(@evidence.verdict())}</p>
  </div>
  <Slips attempts={attempts} household={household}/>
  <Clues evidence={@evidence}/>
  <dl class="scores">
    <ScoreLine label="You, in all" score={report.score(attempts)}/>
    <ScoreLine label="A dog who knew only shoes" score={report.score_by_shoes(attempts)}/>
  </dl>
  <dl class="scores conditions">
    for condition in Condition.all {
      score = report.score_in(condition, attempts)
      if score.total > 0 { <ScoreLine label={condition.label} score={score}/> }
    }
  </dl>
}

view Slips(attempts: [Attempt], household: Household) {
  live let_in = slips.strangers_let_in(attempts)

  <div class="slips">
    if @let_in == 0 {
      <p id="upshot">"No stranger got past you."</p>
    } else {
      <p id="upshot">"{@let_in.with_noun("stranger", "strangers")} got past you."</p>
      <p class="note">"How they differed from the one you named:"</p>
      <ul>
        for quality in Trait.all {
          <li>
            "{quality.label} " <strong>"{slips.times_missed(quality, attempts, household)}"</strong>
          </li>
        }
      </ul>

      weakest = slips.most_missed(attempts, household)

      // This can appear under the second half of a double click on the way here.
      <button on.click={if not is_second_half(event) { practice.begin(weakest) }}>
        {words.lesson_button(weakest)}
      </button>
    }
  </div>
}

view Clues(evidence: Evidence) {
  <div class="clues">
    <p>"The shoes told a lie {evidence.total()} times. You went with:"</p>
    <div class="split-bar" aria-hidden="true">
      <span class="walk" style.flex-grow="{evidence.walk}"></span>
      <span class="shoes" style.flex-grow="{evidence.shoes}"></span>
      <span class="neither" style.flex-grow="{evidence.neither}"></span>
    </div>
    <ul>
      <li class="walk">"the walk " <strong>"{evidence.walk}"</strong></li>
      <li class="shoes">"the shoes " <strong>"{evidence.shoes}"</strong></li>
      <li class="neither">"neither " <strong>"{evidence.neither}"</strong></li>
    </ul>
  </div>
}

view ScoreLine(label: Str, score: Score) {
  <div>
    <dt>{label}</dt>
    <dd>
      <span class="bar">
        <span style.width="{100 * score.right / max(1, score.total)}%"></span>
      </span>
      "{score.right} of {score.total}"
    </dd>
  </div>
}
