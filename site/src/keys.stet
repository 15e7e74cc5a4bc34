// The keyboard's way through an evening or a lesson.
import widgets/shortcuts { Command, Keys }
import ./evening { Evening }
import ./household { Member }
import ./practice
import ./round { Place }
import ./screens
import ./vigil
import ./visit { Answer }

type Move = give(Answer) | hear_again | go_on
type LessonMove = choose(Place) | hear_both | go_on

pub table key_for(answer: Answer) -> Keys {
  :name(:gran)   => "1"
  :name(:mother) => "2"
  :name(:father) => "3"
  :name(:child)  => "4"
  :bark          => "b"
}

pub table key_to_choose(place: Place) -> Keys {
  :first  => "1"
  :second => "2"
}

pub const again_key: Keys = "r"
pub const next_key: Keys = "n"

live commands: List<Command<Move>> = match screens.phase {
  :resting => []
  :listening(_) => Member.all.map(member => answering(:name(member)))
    + [answering(:bark), Command { id: Move.hear_again, label: "Hear it again", keys: again_key }]
  :revealed(_) => [Command { id: Move.go_on, label: "Next walk", keys: next_key }]
}

fn answering(answer: Answer) -> Command<Move> {
  Command { id: :give(answer), label: "Answer", keys: key_for(answer) }
}

live lesson_commands: List<Command<LessonMove>> = match screens.phase {
  :resting => []
  :listening(_) => Place.all.map(choosing)
    + [Command { id: LessonMove.hear_both, label: "Replay both", keys: again_key }]
  :revealed(_) => [Command { id: LessonMove.go_on, label: "Next round", keys: next_key }]
}

fn choosing(place: Place) -> Command<LessonMove> {
  Command { id: :choose(place), label: "Answer", keys: key_to_choose(place) }
}

var listener = shortcuts.Listener()

pub fn press(event: KeyEvent) {
  match screens.current {
    :evening(evening) => press_in_evening(event, evening)
    :practice => press_in_lesson(event)
    :meet | :week => {}
  }
}

fn press_in_lesson(event: KeyEvent) {
  match @listener.press(event, @lesson_commands) else return {
    :choose(place) => practice.answer(place)
    :hear_both => practice.hear_both()
    :go_on => practice.go_on()
  }
}

fn press_in_evening(event: KeyEvent, evening: Evening) {
  match @listener.press(event, @commands) else return {
    :give(answer) => vigil.answer(evening, answer)
    :hear_again => vigil.listen(evening)
    :go_on => vigil.go_on(evening)
  }
}
