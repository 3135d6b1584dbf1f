import ./note { Tiredness }

fn scored(scores: [Int]) -> List<Note> {
  scores.map(score => Note { tiredness: Tiredness.all[score - 1] })
}

test "an average is rounded to the nearest tenth" {
  expect average([]) is none
  expect average(scored([1, 1, 2])) == 13
  expect average(scored([1, 2, 2])) == 17
  expect average(scored([4, 5, 5, 5])) == 48
}

test "the lower average is easier, however many notes each pattern has" {
  expect verdict(scored([2, 2, 2]), scored([3])) == :easier(:old)
  expect verdict(scored([5]), scored([4, 4])) == :easier(:new)
  expect verdict(scored([1, 5]), scored([3])) == :level
  expect verdict(scored([1]), []) == :too_few_notes and verdict([], scored([1])) == :too_few_notes
}

test "averages that differ are level if they're shown as the same" {
  expect verdict(scored([1, 1, 2]), scored([1, 1, 1, 2])) == :level               // 1.33 and 1.25
  expect verdict(scored([1, 1, 1, 1, 2]), scored([1, 1, 1, 2])) == :easier(:old)  // 1.2 and 1.25
}

test "the scores run from 1 for fresh to 5 for spent" {
  levels = [Tiredness.fresh, :fine, :tired, :drained, :spent]
  expect levels.map(level => level.score) == [1, 2, 3, 4, 5]
}
