import ./digits { Digit }
import ./examples { square }

test "one stretch's options narrow the next, until every tile is settled" {
  expect settled_digits(square((3, 7), (4, 6))) == [1, 2, 3, 4]
}

test "a puzzle with several solutions stays open until a digit is given" {
  expect settled_digits(square((10, 10), (8, 12))) == [0, 0, 0, 0]
  expect deduce(square((10, 10), (8, 12)))[0].list() == [1, 2, 6, 7]
  expect settled_digits(square((10, 10), (8, 12), givens: [2, 0, 0, 0])) == [2, 8, 6, 4]
}

test "no solution is ever crossed out" (a: Digit, b: Digit, c: Digit, d: Digit) {
  if a == b or a == c or b == d or c == d { return }
  options = deduce(square((a + b, c + d), (a + c, b + d)))
  expect options[0].has(a) and options[1].has(b) and options[2].has(c) and options[3].has(d)
}
