// A level sets the patch's radius and the lengths of its stretches, of which only a few may be
// `longer` than the `usual` number of tiles. No digit takes more than `rounds` of deduction.
pub table Level | title: Str | radius: Int | usual: Int | longer: Int | longest: Int | rounds: Int {
  gentle        | "Gentle"   | 3200        | 4          | 1           | 5            | 1
  steady        | "Steady"   | 4100        | 4          | 6           | 6            | 2
  tricky        | "Tricky"   | 4900        | 5          | 3           | 7            | 3
  knotty        | "Knotty"   | 5700        | 5          | 4           | 9            | 4
}
