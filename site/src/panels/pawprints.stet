// One print for each question, which is colored in once it's been answered.
import icons { Icon }
import ../screens

pub view Pawprints(label: Str, outcomes: [Bool], total: Int) {
  <ol class="prints" aria-label={label}>
    for position in 0..total {
      match outcomes.get(position) {
        some(true) => <li class="right" aria-label="Right"><Icon name={icons.paw_print}/></li>
        some(false) => <li class="wrong" aria-label="Wrong"><Icon name={icons.x}/></li>
        none => <li class.current={screens.phase == :listening(position)} aria-label="To come"></li>
      }
    }
  </ol>
}
