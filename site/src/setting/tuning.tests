import random
import ../sums/deduction { settled_digits }
import ./blocking { sample_layout }

test "tuning keeps the digits different, and finds totals that settle a small patch" {
  var rng = random.new(each(0..5))
  (patch, runs) = sample_layout(:gentle, edit rng)
  var answer = random_answer(runs, patch.tiles.size, edit rng) else panic("no answer")
  expect not doubts(runs, answer).is_empty()

  tune(edit answer, runs, 500, edit rng)
  clues = clues_for(runs, answer, List.filled(answer.size, Entry(blank)))
  expect clues.are_solved_by(answer)
  expect settled_digits(clues) == answer
}
