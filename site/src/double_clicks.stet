// A press often puts a new button under the pointer, where the second half of a double click or tap
// would land. If pressing it unseen would cost the player an answer, a try or a look at her
// results, guard the button in one of these two ways.
//
// - `is_settling` is for a button that comes with a change of phase, as the answers, "Next walk"
//   and "Try it again" do. It goes by time, so it holds back a key as well as a click, even one
//   that's meant. Test it in the function that the button and its key both call, and never in the
//   view.
// - `is_second_half` is for a button that can come with no change of phase, as when a screen opens,
//   or that has to work at once, as "Leave" does. Test it in the view, which has the click.

// Every change of phase calls this.
pub action settle() {
  restart if running

  await sleep(450ms)
}

pub fn is_settling() -> Bool { settle.running }

pub fn is_second_half(click: PointerEvent) -> Bool { click.click_count >= 2 }
