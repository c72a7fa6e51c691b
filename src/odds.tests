import ./helpers { chance }

fn die() -> Odds<Int> {
  of([1, 2, 3, 4, 5].map(face => (face, chance("1/6"))), 6) else panic("that's five sixths")
}

test "the chance that's left over goes to the last outcome" {
  odds = of([(1, chance("1/3")), (2, chance("25%")), (1, chance("1/6"))], 0)
    else panic("that's three quarters")
  expect odds.branches.map(branch => "{branch.outcome}: {branch.weight}/{odds.total}")
    == ["1: 6/12", "2: 3/12", "0: 3/12"]
}

test "chances may total one, but no more" {
  expect of([(1, chance("1/3")), (2, chance("2/3"))], 0)?.branches.size == 2
  expect of([(1, chance("1/3")), (2, chance("66.666666666666666666667%"))], 0) is none
}

test "two dice" {
  sums = die().after(die(), _ => true, (first, second) => first + second)
  expect sums.branches.size == 11
  expect sums.chance_that(sum => sum == 7).exact() == "1/6"
  expect sums.average(sum => sum).exact() == "7"
  expect sums.map(sum => sum > 10).chance_that(is_high => is_high).exact() == "1/12"
}

test "an event leaves alone the outcomes that it doesn't affect" {
  scores = die().after(
    whether(chance("25%")),
    face => face == 6,
    (face, is_lost) => {
      if is_lost { 0 } else { face }
    },
  )
  expect [0, 5, 6].map(n => scores.chance_that(score => score == n).exact())
    == ["1/24", "1/6", "1/8"]
  expect certain(3).chance_that(n => n == 3).exact() == "1"
}

test "each outcome takes its own gamble, if it has one" {
  scores = die().after_gambles(
    Integer.from_int(4),
    face => if face <= 4 { chance("{face}/4") } else { none },
    (face, is_lost) => if is_lost { 0 } else { face },
  )
  expect [0, 1, 3, 4, 5].map(n => scores.chance_that(score => score == n).exact())
    == ["5/12", "1/8", "1/24", "0", "1/6"]
}

test "a challenger displaces an outcome of a lower rank, but not one that has none" {
  ranks = Map.of([6, 5, 4, 3, 2, 1], face => (face, Size(6 - face)))
  holders = die().map(face => if face == 6 { 9 } else { face })
  lowest = holders.after_challenge(die(), ranks)
  expect [1, 2, 5, 6, 9].map(n => lowest.chance_that(face => face == n).exact())
    == ["5/18", "2/9", "1/18", "0", "1/6"]
}
