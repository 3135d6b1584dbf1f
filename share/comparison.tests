import ./note { Tiredness }

fn scored(scores: [Int]) -> List<Note> {
  scores.map(score => Note { tiredness: Tiredness.all[score - 1] })
}

test "an average is rounded to the nearest tenth" {
  expect average([]) is none
  expect average(scored([1, 1, 2])) == 13
  expect average(scored([1, 2, 2])) == 17
  expect average(scored([4, 5, 5, 5])) == 48
}

test "the lower average is easier, however many notes each pattern has" {
  expect verdict(scored([2, 2, 2]), scored([3])) == :easier(:old)
  expect verdict(scored([5]), scored([4, 4])) == :easier(:new)
  expect verdict(scored([1, 5]), scored([3])) == :level
  expect verdict(scored([1]), []) == :too_few_notes and verdict([], scored([1])) == :too_few_notes
}
