// Every walk of a finished evening, to look over and hear again.
import fields
import icons { Icon }
import extra/data_table
import ../block { Attempt, Block }
import ../household { Household }
import ../picture/trace { Signature }
import ../report
import ../stage
import ../words

data Entry { number: Int, walker: Text, wearing: Text, answer: Text, outcome: Text }

Entry is fields.Fields

fn entry_for(position: Int, attempt: Attempt, home: Household) -> Entry {
  visit = attempt.visit
  Entry {
    number: position + 1,
    walker: words.name_in(visit.right_answer(), home),
    wearing: "{words.footwear(visit, home)} {visit.setting.floor.phrase}{visit.setting.bag.phrase}",
    answer: if attempt.answer is :name(member) { home.name_of(member) } else { "Woof!" },
    outcome: match report.clue_followed(attempt) {
      some(:walk) => "Right, despite the shoes"
      some(:shoes) => "Fooled by the shoes"
      else => if attempt.is_right() { "Right" } else { "Wrong" }
    },
  }
}

pub view Logbook(block: Block) {
  live attempts = block.attempts()
  live entries = List.filled_by(@attempts.size, i => entry_for(i, @attempts[i], block.household))
  live columns = [
    data_table.column("number", "Walk"),
    data_table.column("walker", "Who it was"),
    data_table.column("rhythm", "Rhythm", sortable: false, has_data: false),
    data_table.column("wearing", "Wearing"),
    data_table.column("answer", "You said"),
    data_table.column("outcome", "Outcome"),
  ]
  live table = data_table.table(@entries, entry => "{entry.number}", @columns)

  <section class="panel logbook">
    <h3>"{block.evening.day}, walk by walk"</h3>
    <data_table.Table table={@table} label="The evening's walks">
      view cell(entry, field) {
        attempt = @attempts.get(entry.number - 1) else return
        match field {
          "number" => <button
            class="ghost small"
            aria-label="Hear walk {entry.number}"
            on.click={stage.watch(attempt.visit, block.household)}
          >
            <Icon name={icons.play}/>"{entry.number}"
          </button>
          "rhythm" => <div class="rhythm">
            <Signature gait={attempt.visit.walker.gait(block.household)}/>
          </div>
          "outcome" => <span class={if attempt.is_right() { "right" } else { "wrong" }}>
            {entry.outcome}
          </span>
          else => "{@table.cell_text(entry, field)}"
        }
      }
    </data_table.Table>
  </section>
}
