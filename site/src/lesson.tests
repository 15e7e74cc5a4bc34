import ./helpers { expect_even }
import ./samples { known_game, lesson_taken }

fn levels_of(lesson: Lesson) -> Text {
  lesson.turns.map(turn => Text(turn.round.level.label.first_bytes(1))).join("")
}

test "the levels and the score follow the answers" {
  (wrong, levels, score, passes) = each(
    (List<Int>()[..], "EEMMHHHHHH", 6, true),
    ([5][..], "EEMMHMMHHH", 3, true),
    ([2, 6][..], "EEEEMMEEMM", 0, false),
    ([5, 10][..], "EEMMHMMHHH", 2, false),
    ([1, 2, 3, 4, 5, 6, 7, 8, 9, 10][..], "EEEEEEEEEE", 0, false),
  )
  lesson = lesson_taken(known_game(), :scuff, wrong)
  expect (levels_of(lesson), lesson.score(), is_pass(lesson.score())) == (levels, score, passes)
}

test "every run of answers agrees with a plain count of right answers in a row" {
  game = known_game()
  for bits in 0..1024 {
    wrong = List.filled_by(10, i => i + 1).filter(number => (bits >> (number - 1)) % 2 == 1)
    var level = 0, streak = 0, score = 0, levels = ""
    for number in 1..=10 {
      levels.add(["E", "M", "H"][level])
      if wrong.has(number) {
        (level, streak) = (max(0, level - 1), 0)
        continue
      }

      if level == 2 { score += 1 }
      streak += 1
      if streak == 2 { (level, streak) = (min(2, level + 1), 0) }
    }

    lesson = lesson_taken(game, :pace, wrong)
    expect levels_of(lesson) == levels and lesson.score() == score
  }
}

test "each round is drawn afresh, whatever the one before it had" {
  game = known_game()
  lessons = List.filled_by(10_000, seed => lesson_taken(game, :roll, [], u64(seed)))
  expect_even(lessons.map(it => it.turns[..6].map(turn => turn.round.answer)), 64)
  expect_even(lessons.map(it => it.turns[8..].map(turn => turn.round.member)), 16)
  expect_even(lessons.map(it => it.turns[..2].map(turn => turn.round.setting.floor)), 9)
}
