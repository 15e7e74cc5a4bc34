// Meeting the family. A member has been met once the dog has heard them with the light on.
import ./household { Member }
import ./session
import ./setting { Setting }
import ./stage
import ./visit { Visit }

pub fn meet(member: Member, setting: Setting) {
  var next = copy session.progress
  next.meet(member)
  if next == session.progress or session.save(next) {
    stage.watch(Visit { walker: :member(member), setting }, next.household)
  }
}
