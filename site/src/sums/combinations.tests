import ./digits { all_digits }
import ./examples { spelled }

type Total = Int where 3 <= it <= 30

// Every way to fill the tiles, found by trying them all.
fn all_fillings(options: [Digits], total: Int) -> List<List<Digit>> {
  var fillings: List<List<Digit>> = [[]]
  for choices in options {
    fillings = fillings.flat_map(start => {
      choices.list().filter(digit => not start.has(digit)).map(digit => start + [digit])
    })
  }

  fillings.filter(filling => filling.sum() == total)
}

test "the combinations that every solver knows by heart" {
  expect spelled(remaining_combinations([all_digits; 2], 16)) == ["79"]
  expect spelled(remaining_combinations([all_digits; 3], 10)) == ["127", "136", "145", "235"]
  expect spelled(remaining_combinations([all_digits; 9], 45)) == ["123456789"]
  expect remaining_combinations([all_digits; 2], 18).is_empty()
  expect remaining_combinations([all_digits; 10], 46).is_empty()
}

test "a combination goes when two tiles would need the same digit of it" {
  options = [Digits.of([1, 4]), Digits.of([1, 5]), all_digits]
  expect spelled(remaining_combinations(options, 10)) == ["145"]
  expect spelled(narrowed(options, 10, none_struck)) == ["14", "15", "145"]
}

test "it agrees with trying every filling" (ruled_out: [List<Digit>; 4], total: Total) {
  for size in 2..=4 {
    options = ruled_out[..size].map(out => Digits.of(all_digits.list().filter(d => not out.has(d))))
    fillings = all_fillings(options, total)
    used = Set.of(spelled(fillings.map(filling => Digits.of(filling))))
    listed = spelled(remaining_combinations(options, total))
    expect listed.size == used.size and listed.all(set => used.has(set))
    expect narrowed(options, total, none_struck)
      == List.filled_by(size, at => Digits.of(fillings.map(filling => filling[at])))
  }
}

test "a struck combination gives no tile an option" {
  options = [Digits.of([1, 2, 3, 4]), Digits.of([6, 7, 9])]
  expect spelled(narrowed(options, 10, Set.of([Digits.of([3, 7])]))) == ["14", "69"]
}
