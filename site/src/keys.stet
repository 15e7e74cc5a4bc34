// The keyboard's way through an evening.
import widgets/shortcuts { Command, Keys }
import ./household { Member }
import ./session
import ./visit { Answer }

type Move = give(Answer) | hear_again | go_on

pub table key_for(answer: Answer) -> Keys {
  :name(:gran)   => "1"
  :name(:mother) => "2"
  :name(:father) => "3"
  :name(:child)  => "4"
  :bark          => "b"
}

pub const again_key: Keys = "r"
pub const next_key: Keys = "n"

live commands: List<Command<Move>> = match session.phase {
  :resting => []
  :listening(_) => Member.all.map(member => answering(:name(member)))
    + [answering(:bark), Command { id: Move.hear_again, label: "Hear it again", keys: again_key }]
  :revealed(_) => [Command { id: Move.go_on, label: "Next walk", keys: next_key }]
}

fn answering(answer: Answer) -> Command<Move> {
  Command { id: :give(answer), label: "Answer", keys: key_for(answer) }
}

var listener = shortcuts.Listener()

pub fn press(event: KeyEvent) {
  :evening(evening) = session.screen else return
  match @listener.press(event, @commands) else return {
    :give(answer) => session.answer(evening, answer)
    :hear_again => session.listen(evening)
    :go_on => session.go_on(evening)
  }
}
