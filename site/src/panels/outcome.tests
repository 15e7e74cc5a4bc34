import test_tabs { css }
import ../gait { Gait }
import ../helpers { FakeSpeaker, give, go_on, open_with }
import ../samples { known_gaits, known_game_with }
import ../setting { Setting }
import ../sound/speaker { Speaker }
import ../visit { Walker }

with test_tabs, Speaker = FakeSpeaker {}

test "an outcome offers the walker, whoever a stranger is most like, and whoever was named" {
  like_ada = Walker.stranger(Gait { ..known_gaits[1], scuff: 195 })
  like_otis = Walker.stranger(Gait { ..known_gaits[2], pace: 555 })
  var walkers: List<Walker> = [:member(:gran), :member(:mother), like_ada, like_otis]
  walkers.extend([like_ada, like_otis])
  walkers.grow_by(6, :member(:child))
  visits = walkers.map(walker => Visit { walker, setting: Setting { shoes: :clogs } })
  tab = open_with(known_game_with(:thursday, visits, [:bark]))
  for name in ["Thu", "Carry on from walk 2"] { tab.click(name) }

  var offered = List<Text>()
  for _ in 0..3 {
    give(tab, :name(:mother))
    offered.push(tab.texts(css(".walk strong")).join(", "))
    go_on(tab)
  }

  expect offered == ["Ada", "A stranger, Ada", "A stranger, Otis, Ada"]
}
