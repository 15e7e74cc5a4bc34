// An evening: its introduction, a question and an outcome for each visit, and then the results.
import icons { Icon }
import widgets/shortcuts { KeyCaps }
import ../block { Block }
import ../double_clicks { is_second_half }
import ../evening { Evening, stranger_count, visit_count }
import ../household { Household, Member }
import ../keys
import ../picture/person { Portrait }
import ../saved
import ../screens
import ../vigil
import ../words
import ./findings { Findings }
import ./logbook { Logbook }
import ./outcome { Outcome }
import ./pawprints { Pawprints }

pub view Tonight(evening: Evening) {
  if vigil.results is some(block) {
    <Results block={block}/>
    <Logbook block={block}/>
  } else {
    <Vigil evening={evening}/>
  }
}

view Heading(evening: Evening) {
  <hgroup id="heading">
    <p class="eyebrow">"{evening.day} evening"</p><h2>{evening.title}</h2>
  </hgroup>
}

view Results(block: Block) {
  <section class="panel">
    <Heading evening={block.evening}/>
    <Findings attempts={block.attempts()} household={block.household}/>
    <div class="onward">
      <button class="large" on.click={vigil.try_again(block.evening)}>"Try it again"</button>
      if block.evening.next() is some(next) {
        <button class="primary large" on.click={screens.open(:evening(next))}>
          "On to {next.day}"
        </button>
      } else {
        <button class="primary large" on.click={screens.open_results(:week)}>
          "See the whole week"
        </button>
      }
    </div>
  </section>
}

view Vigil(evening: Evening) {
  <section class="panel">
    <Heading evening={evening}/>
    if saved.game.block(evening) is some(block) {
      <Pawprints
        label="Tonight's walks"
        outcomes={block.attempts().map(attempt => attempt.is_right())}
        total={visit_count}
      />
      match screens.phase {
        :resting => <Introduction evening={evening} answered={block.answers.size}/>
        :listening(position) => <Question
          evening={evening}
          household={block.household}
          position={position}
        />
        :revealed(position) => <Outcome block={block} position={position}/>
      }
    } else {
      <Introduction evening={evening} answered={0}/>
    }
  </section>
}

view Introduction(evening: Evening, answered: Int) {
  <p>{words.introduce(evening)}</p>
  <p class="note">
    "You'll hear {visit_count} walks in the dark, and {stranger_count} of them will be strangers. "
    "Thump your tail for family, by name, and bark at anyone else."
  </p>
  <div class="onward">
    if saved.game.is_retrying(evening) {
      // On a phone, this can appear under the second half of a double tap on the way here.
      <button class="large" on.click={if not is_second_half(event) { vigil.give_up(evening) }}>
        "Give up this try"
      </button>
    }
    if answered == 0 {
      <button class="primary large" on.click={vigil.begin(evening)}>"Prick up your ears"</button>
    } else {
      <button class="primary large" on.click={vigil.listen(evening)}>
        "Carry on from walk {answered + 1}"
      </button>
    }
  </div>
}

view Question(evening: Evening, household: Household, position: Int) {
  <div class="asking">
    <h3>"Walk {position + 1} of {visit_count}: who is it?"</h3>
    <button class="ghost" aria-label="Hear it again" autofocus on.click={vigil.listen(evening)}>
      <Icon name={icons.rotate_ccw}/>"Hear it again"<KeyCaps keys={keys.again_key}/>
    </button>
  </div>
  <div id="answers" class="answers">
    for member in Member.all {
      <button
        class="plain tile answer"
        aria-label={household.name_of(member)}
        on.click={vigil.answer(evening, :name(member))}
      >
        <Portrait walker={:member(member)} family={household.family}/>
        {household.name_of(member)}
        <KeyCaps keys={keys.key_for(:name(member))}/>
      </button>
    }
    <button
      class="plain tile answer bark"
      aria-label="Bark at a stranger"
      on.click={vigil.answer(evening, :bark)}
    >
      <Icon name={icons.dog}/>"Bark! It's a stranger"<KeyCaps keys={keys.key_for(:bark)}/>
    </button>
  </div>
}
