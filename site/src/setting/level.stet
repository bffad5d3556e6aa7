// A level sets the patch's radius, the lengths of its stretches, and how many rounds of deduction
// one digit may take. Only `long_count` stretches may have more than the `usual` number of tiles.
pub table Level | title: Str | radius: Int | usual: Int | long_count: Int | longest: Int
    | foresight: Int {
  gentle | "Gentle" | 3200 | 4 | 1 | 5 | 1
  steady | "Steady" | 4100 | 4 | 6 | 6 | 2
  tricky | "Tricky" | 4900 | 5 | 3 | 7 | 3
  knotty | "Knotty" | 5700 | 5 | 4 | 9 | 4
}
