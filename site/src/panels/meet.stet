// Meeting the family: each of them climbs the stairs with the light on.
import icons { Icon }
import widgets/toasts
import ../household { Household, Member }
import ../meeting
import ../picture/person { Portrait, ShoeIcon }
import ../saved
import ../screens
import ../sharing { Copier }
import ../stage
import ../words
import ./wardrobe { Choice, Wardrobe }

pub view Meet(household: Household) {
  var choice = Choice {}
  var last_called = Member.gran

  fn call(member: Member) {
    @last_called = member
    meeting.meet(member, @choice.setting_for(member))
  }

  <section class="panel">
    <hgroup id="heading">
      <h2>"Meet {household.family.title}"</h2>
      <p>
        "You're an old dog behind a closed door, and you know people by their feet. Turn your sound on, and listen to each of them climb the stairs."
      </p>
    </hgroup>
    <div class="members">
      for member in Member.all {
        <MemberButton household={household} member={member} on.call={call(member)}/>
      }
    </div>
    <Wardrobe
      choice={@choice}
      on.choose={
        @choice = value
        call(@last_called)
      }
    />
    <WayOn/>
    <CopyLink household={household}/>
  </section>
}

view WayOn() {
  if not saved.game.has_met_everyone() {
    <button class="large" disabled>"You've met {saved.game.met.size} of 4"</button>
  } else if saved.game.first_unfinished() is some(evening) {
    <button class="primary large" on.click={screens.open(:evening(evening))}>
      "On to {evening.day} evening"
    </button>
  } else {
    <button class="primary large" on.click={screens.open_results(:week)}>
      "See the whole week"
    </button>
  }
}

view CopyLink(household: Household) {
  claim never uses Storage except [saved.keep_family]

  // The link, if the browser wouldn't copy it, and the family that it leads to.
  var refused: (Text, Household)? = none

  action copy_link() {
    skip if running

    sent = saved.keep_family()
    address = sharing.link_to(sent)
    if await Copier.put(address) is :copied {
      @refused = none
      toasts.show("Link copied.", kind: :success)
    } else {
      @refused = (address, sent)
      Window.scroll_into_view("by-hand")
    }
  }

  <div class="sharing">
    <button on.click={copy_link()}><Icon name={icons.link}/>"Copy a link to this family"</button>
    <div id="by-hand" role="status">
      if @refused is some((address, sent)) and sent == household {
        <p class="note">"This browser won't copy the link, so here it is to copy by hand."</p>
        <p class="address">{address}</p>
      }
    </div>
  </div>
}

view MemberButton(household: Household, member: Member, on.call) {
  <button
    class="plain tile member"
    class.current={stage.show?.visit.walker == :member(member)}
    aria-label="Listen to {household.name_of(member)}"
    on.click={on.call()}
  >
    <Portrait walker={:member(member)} family={household.family}/>
    <span class="about">
      <span class="name">
        <strong>{household.name_of(member)}</strong>
        <ShoeIcon shoes={member.usual_shoes}/>
        if not saved.game.met.has(member) { <span class="badge primary">"Not met yet"</span> }
      </span>
      <small>{words.describe(household.gait_of(member))}</small>
    </span>
    <Icon name={icons.play}/>
  </button>
}
