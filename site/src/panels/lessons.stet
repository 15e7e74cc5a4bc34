// Practice: the four lessons, a question and an outcome for each round, and then the score.
import icons { Icon }
import widgets/shortcuts { KeyCaps }
import ../double_clicks { is_second_half }
import ../gait { Trait }
import ../household { Household }
import ../keys
import ../lesson { Lesson, is_pass, pass_mark, round_count, top_score }
import ../picture/person { Portrait }
import ../practice
import ../round { Place, Round }
import ../saved
import ../screens
import ../stage
import ../words
import ./outcome { RoundOutcome }
import ./pawprints { Pawprints }

pub view Lessons() {
  <section class="panel">
    if screens.lesson is some(lesson) {
      match screens.phase {
        :listening(position) => {
          round = lesson.waiting else return
          <Heading lesson={lesson} position={position} round={round}/>
          <Question household={lesson.household} quality={lesson.quality} round={round}/>
        }
        :revealed(position) => {
          turn = lesson.turns.get(position) else return
          <Heading lesson={lesson} position={position} round={turn.round}/>
          <RoundOutcome lesson={lesson} position={position}/>
        }
        :resting => <Ending lesson={lesson}/>
      }
    } else {
      <Menu/>
    }
  </section>
}

view Menu() {
  <hgroup id="heading">
    <h2>"Practice one thing"</h2>
    <p>
      "In each of {round_count} rounds, tell one of the family from a stranger who differs in just one way. "
      "It gets harder as you get it right, and {pass_mark} right answers on Hard are a pass."
    </p>
  </hgroup>
  <div class="lessons">
    for quality in Trait.all { <LessonButton quality={quality}/> }
  </div>
}

view LessonButton(quality: Trait) {
  <button
    class="plain tile lesson"
    aria-label={words.lesson_button(quality)}
    aria-describedby="about-{quality.name}"
    on.click={practice.begin(quality)}
  >
    <span id="about-{quality.name}" class="about">
      <strong>{quality.label}</strong>
      <small>{words.listen_for(quality)}</small>
      <span class="marks">
        if saved.game.marks.get(quality) is some(marks) {
          "Latest {marks.latest}, best {marks.best}"
          if is_pass(marks.best) { " " <span class="badge success">"Passed"</span> }
        } else {
          "No score yet"
        }
      </span>
    </span>
    <Icon name={icons.play}/>
  </button>
}

view Heading(lesson: Lesson, position: Int, round: Round) {
  <div class="heading">
    <hgroup id="heading">
      <p class="eyebrow">"{lesson.quality.label} lesson"</p>
      <h2>"Round {position + 1} of {round_count}: {round.level.label}"</h2>
    </hgroup>
    <button
      class="ghost small"
      aria-label="Leave this lesson"
      on.click={if not is_second_half(event) { screens.open(:practice) }}
    >
      "Leave"
    </button>
  </div>
  <Pawprints
    label="The lesson's rounds"
    outcomes={lesson.turns.map(turn => turn.is_right())}
    total={round_count}
  />
}

view Question(household: Household, quality: Trait, round: Round) {
  live name = household.name_of(round.member)

  <div>
    <h3>"Which was {@name}?"</h3>
    <p class="note playing" role="status">
      match practice.playing {
        some(place) if stage.is_walking => "The {place.name} walk is playing…"
        some(place) => "That was the {place.name} walk."
        none => "This is {@name}, with the light on."
      }
    </p>
  </div>
  <div id="answers" class="pair">
    for place in Place.all {
      <button
        class="plain tile choice"
        class.current={practice.playing == place and stage.is_walking}
        aria-label="The {place.name}"
        on.click={practice.answer(place)}
      >
        "The {place.name}"<KeyCaps keys={keys.key_to_choose(place)}/>
      </button>
    }
    for place in Place.all {
      <button class="ghost" on.click={practice.hear(place)}>
        <Icon name={icons.play}/>"Replay {place.name}"
      </button>
    }
    <button class="ghost" aria-label="Replay both" autofocus on.click={practice.hear_both()}>
      <Icon name={icons.rotate_ccw}/>"Replay both"<KeyCaps keys={keys.again_key}/>
    </button>
    <button class="ghost" on.click={practice.hear_member()}>
      <Portrait walker={:member(round.member)} family={household.family}/>"Hear {@name}"
    </button>
  </div>
  <p class="note">{words.listen_for(quality)}</p>
}

view Ending(lesson: Lesson) {
  <hgroup id="heading">
    <p class="eyebrow">"{lesson.quality.label} lesson"</p>
    <h2>"You scored {lesson.score()} of {top_score}."</h2>
  </hgroup>
  <h3 id="upshot" class={if is_pass(lesson.score()) { "right" } else { "wrong" }}>
    if is_pass(lesson.score()) { "You passed. Good dog!" } else { "You didn't pass this time." }
  </h3>
  <p class="note">"Only right answers on Hard count, and it takes {pass_mark} to pass."</p>
  <ol class="rounds" aria-label="The lesson's rounds">
    for position, turn in lesson.turns key position {
      <li>
        <small>"{position + 1} "</small>
        "{turn.round.level.label} "
        if turn.is_right() { <b class="right">"Right"</b> } else { <b class="wrong">"Wrong"</b> }
      </li>
    }
  </ol>
  <div class="onward">
    <button class="large" on.click={practice.try_again(lesson.quality)}>"Try it again"</button>
    <button class="primary large" on.click={practice.back_to_all_lessons()}>"All lessons"</button>
  </div>
}
