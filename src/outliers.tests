test unit_of {
  []                                       => 1
  [0, 0, 0, 0, 0, 0]                       => 1
  [3, 5, 7, 11, 13, 17, 19]                => 1
  [999, 999, 999, 999, 999, -2500]         => 999
  [101, 200, 300, -500, 700, 1100, 1300, 1700] => 100
  [1, 2, 3, 4, 300, -500, 700, 1100, 1300] => 100
  [1, 2, 3, 4, 25, 300, -500, 700, 1100, 1300] => 25
}

test largest_multiples {
  [], 5, 2                       => []
  [10, 99, -30, 20, 30, 5], 5, 3 => [30, 30, 20]
  [10, 99, -30], 5, 3            => [30, 10]
}

fn outliers_in(amounts: [Cents]) -> List<Cents> {
  amounts.filter(cents => not scale_of(amounts).is_regular(cents))
}

test outliers_in {
  []                                     => []
  [3, 5, 7, 11, 13, 17, 19, -112]        => []
  [3, 5, 7, 11, 13, 17, 19, -1009]       => [-1009]
  [-1009, 3, 5, 7, 11, 13, 17, 19, 2003] => [-1009, 2003]
  [1, 300, -500, 700, 1100, 1300, 1700, -90_000] => [1, -90_000]
  [1, 2, 3, 4, 300, -500, 700, 1100, 1300, -90_000] => [1, 2, 3, 4]
}

test "the choices are the subsets of the outliers" {
  expect choices_of([100, 7, 0, -250, 300], Scale { unit: 100, largest: 300 }) == [
    Choice { first: 5, count: 0, sum: 0 },
    Choice { first: 3, count: 1, sum: -250 },
    Choice { first: 1, count: 1, sum: 7 },
    Choice { first: 1, count: 2, sum: -243 },
  ]
}

type Amounts = List<Cents> where it.size <= 30

test "whatever the amounts, there are few choices" (amounts: Amounts) {
  expect choices_of(amounts, scale_of(amounts)).size <= 1 << max_outliers
}
