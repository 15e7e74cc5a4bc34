// Footsteps on the Stairs: the page's frame, and which panel is beside the scene.
import site
import widgets/dialog
import widgets/tabs
import widgets/toasts
import ./evening { Evening }
import ./game { has_same_evenings, keeps_bests, keeps_results }
import ./keys
import ./moving
import ./panels/lessons { Lessons }
import ./panels/meet { Meet }
import ./panels/sound_strip { SoundStrip }
import ./panels/tonight { Tonight }
import ./panels/week { Week }
import ./picture/scene { Scene }
import ./saved
import ./screens { Screen }
import ./sharing { BrowserCopier, Copier }
import ./sound/footsteps
import ./sound/speaker { BrowserSpeaker, Speaker }
import ./stage

// The page works from any folder.
const config = site.Config { base: "./" }

with Speaker = BrowserSpeaker {}, Copier = BrowserCopier {}

// The dog never leaves a family, and her week with them, without being asked.
claim before moving.move_house(_) { dialog.confirm returned true }

// On a first visit she has none to leave, so a link needn't ask.
claim before saved.save(next) {
  next.household == saved.game.household or saved.is_first_visit or dialog.confirm returned true
}

// Nor does she lose a finished evening, except by finishing it again.
claim before saved.save(next) {
  keeps_results(saved.game, next) or dialog.confirm returned true
}

// Nor a best score, and no save changes both a lesson's scores and an evening.
claim before saved.save(next) {
  keeps_bests(saved.game, next) or dialog.confirm returned true
}

claim before saved.save(next) {
  next.marks == saved.game.marks
    or has_same_evenings(saved.game, next)
    or dialog.confirm returned true
}

// Life with another family starts with nobody met, and with no evenings or scores.
claim before saved.save(next) {
  next.household == saved.game.household or next.is_untouched()
}

// Nothing goes around those, or around the check for a stale tab.
claim never uses Storage.set except [saved.save, stage.show_sound]

// Every walk that's heard goes through stage.play, and so has its claims.
claim never uses footsteps.render except [stage.play]

view Page() {
  <div class="app dark" on.keydown={keys.press(event)}>
    <header class="masthead"><h1>"Footsteps on the Stairs"</h1><ScreenTabs/></header>
    <main>
      <tabs.Panel id="screens" class="layout">
        <div class="theater">
          <Scene/>
          <SoundStrip/>
        </div>
        match screens.current {
          :meet => <Meet household={saved.game.household}/>
          :evening(evening) => <Tonight evening={evening}/>
          :week => <Week game={saved.game}/>
          :practice => <Lessons/>
        }
      </tabs.Panel>
    </main>
    <dialog.ConfirmDialog/>
    <toasts.ToastList/>
  </div>
}

view ScreenTabs() {
  live all_screens =
    [Screen.meet] + Evening.all.map(evening => Screen.evening(evening)) + [Screen.week, :practice]

  // Every tab but the first is shut until the whole family has been met.
  live shut = List.filled_by(
    if saved.game.has_met_everyone() { 0 } else { @all_screens.size - 1 },
    i => i + 1,
  )

  <tabs.Tabs
    id="screens"
    aria-label="The week"
    items={@all_screens}
    selected={screens.current}
    disabled={@shut}
    on.select={screens.open(value)}
  >
    view label(screen) {
      match screen {
        :meet => "Family"
        :week => "Week"
        :practice => "Practice"
        :evening(evening) => "{evening.day.first_bytes(3)}"
      }
    }
  </tabs.Tabs>
}
