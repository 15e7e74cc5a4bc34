// Meeting the family. A member has been met once the dog has heard them with the light on.
import ./household { Member }
import ./saved
import ./setting { Setting }
import ./stage
import ./visit { Visit }

pub fn meet(member: Member, setting: Setting) {
  var next = copy saved.game
  next.meet(member)
  if next == saved.game or saved.save(next) {
    stage.watch(Visit { walker: :member(member), setting }, next.household)
  }
}
