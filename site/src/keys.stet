// The keyboard's way through an evening or a lesson.
import widgets/shortcuts { Command, Keys }
import ./household { Member }
import ./practice
import ./round { Place }
import ./screens
import ./vigil
import ./visit { Answer }

type Move = give(Answer) | choose(Place) | hear_again | go_on

pub table key_for(answer: Answer) -> Keys {
  :name(:gran)   => "1"
  :name(:mother) => "2"
  :name(:father) => "3"
  :name(:child)  => "4"
  :bark          => "b"
}

pub table key_to_choose(place: Place) -> Keys {
  :first  => "1"
  :second => "2"
}

pub const again_key: Keys = "r"
pub const next_key: Keys = "n"

// The keys that work now.
live commands: List<Command<Move>> = match screens.phase {
  :resting => []
  :listening(_) =>
    @answers + [Command { id: Move.hear_again, label: "Hear it again", keys: again_key }]
  :revealed(_) => [Command { id: Move.go_on, label: "Go on", keys: next_key }]
}

live answers: List<Command<Move>> = if screens.current == :practice {
  Place.all.map(place => answering(:choose(place), key_to_choose(place)))
} else {
  choices = Member.all.map(member => Answer.name(member)) + [:bark]
  choices.map(answer => answering(:give(answer), key_for(answer)))
}

fn answering(move: Move, keys: Keys) -> Command<Move> {
  Command { id: move, label: "Answer", keys }
}

var listener = shortcuts.Listener()

pub fn press(event: KeyEvent) {
  move = @listener.press(event, @commands) else return
  match (screens.current, move) {
    (:evening(evening), :give(answer)) => vigil.answer(evening, answer)
    (:evening(evening), :hear_again) => vigil.listen(evening)
    (:evening(evening), :go_on) => vigil.go_on(evening)
    (:practice, :choose(place)) => practice.answer(place)
    (:practice, :hear_again) => practice.hear_both()
    (:practice, :go_on) => practice.go_on()
    else => panic("only an evening or a lesson has keys, and each has its own answers")
  }
}
