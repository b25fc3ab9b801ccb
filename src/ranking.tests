fn total(start: Size, count: Size, cap: Int) -> i128 {
  Ranking([40, 10, -5, 500, 30, 20]).largest(start, count, cap).total
}

test total {
  0, 0, 500 => 0
  0, 2, 500 => 540
  0, 2, 499 => 70
  1, 2, 499 => 50
  0, 6, 500 => 600
  6, 1, 500 => 0
}
