// What the light shows once a visit or a lesson's round has been answered.
import icons { Icon }
import widgets/shortcuts { KeyCaps }
import ../block { Attempt, Block }
import ../household { Household, Member }
import ../keys
import ../lesson { Lesson }
import ../lookalike
import ../picture/person { Portrait }
import ../picture/trace { Signature }
import ../practice
import ../report
import ../round { Place }
import ../stage
import ../vigil
import ../visit { Visit }
import ../words

pub view Outcome(block: Block, position: Int) {
  attempt = block.attempts().get(position) else return
  (visit, home) = (attempt.visit, block.household)

  <Frame
    attempt={attempt}
    household={home}
    onward={if block.is_finished() { "See what you learned" } else { "Next walk" }}
    on.go={vigil.go_on(block.evening)}
  >
    view explanation() {
      "In {words.footwear(visit, home)}. "
      if report.clue_followed(attempt) == report.Clue.shoes { "The shoes fooled you. " }
      if visit.walker is :stranger(gait) { {words.giveaway(gait, home)} }
    }
    view walks() {
      <Walk visit={visit} household={home} note="on the stairs just now"/>
      for member in lookalikes(attempt, home) {
        <Walk
          visit={Visit { ..visit, walker: :member(member) }}
          household={home}
          note="in the same shoes"
        />
      }
    }
  </Frame>
}

pub view RoundOutcome(lesson: Lesson, position: Int) {
  turn = lesson.turns.get(position) else return
  (round, home) = (turn.round, lesson.household)

  <Frame
    attempt={round.attempt(turn.chosen)}
    household={home}
    onward={if lesson.is_finished() { "See your score" } else { "Next round" }}
    on.go={practice.go_on()}
  >
    view explanation() {
      "{words.which_was_which(round, home)} {words.difference(round, lesson.quality, home)}"
    }
    view walks() {
      for place in Place.all {
        <Walk visit={round.visit(place)} household={home} note="the {place.name} walk"/>
      }
    }
  </Frame>
}

// The id "outcome" is what scroll.to_outcome brings into view, and what a screen reader reads with
// the button that goes on.
view Frame(
  attempt: Attempt,
  household: Household,
  explanation: view(),
  walks: view(),
  onward: Str,
  on.go,
) {
  <div id="outcome" class="outcome" role="status">
    <h3 class={if attempt.is_right() { "right" } else { "wrong" }}>
      {words.outcome(attempt, household)}
    </h3>
    <p class="note">explanation()</p>
  </div>
  <div class="walks">walks()</div>
  <button
    class="primary large"
    aria-label={onward}
    aria-describedby="outcome"
    autofocus
    on.click={on.go()}
  >
    {onward} <KeyCaps keys={keys.next_key}/>
  </button>
}

// Who's worth hearing beside the walker: whoever a stranger walks most like, and whoever was named
// by mistake.
fn lookalikes(attempt: Attempt, home: Household) -> List<Member> {
  var found = List<Member>()
  if attempt.visit.walker is :stranger(gait) {
    found.push(lookalike.resemblance(gait, home).member)
  }

  if attempt.answer is :name(named) and not attempt.is_right() and not found.has(named) {
    found.push(named)
  }

  found
}

view Walk(visit: Visit, household: Household, note: Str) {
  live name = words.name_in(visit.right_answer(), household)

  <button
    class="plain tile walk"
    aria-label="{@name}, {note}"
    on.click={stage.watch(visit, household)}
  >
    <Portrait walker={visit.walker} family={household.family}/>
    <span class="about">
      <span><strong>{@name}</strong>" " <small>{note}</small></span>
      <Signature gait={visit.walker.gait(household)}/>
    </span>
    <Icon name={icons.play}/>
  </button>
}
