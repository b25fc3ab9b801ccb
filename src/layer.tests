const wide = Span { low: -100, high: 100 }

test "a layer has the fewest amounts for each sum" {
  amounts: List<Cents> = [7, -2, 9]
  var layer = Layer.at_end(amounts, wide)
  for reach in [90, 80, 70] {
    layer = layer.next(amounts, 3, Span { low: -reach, high: reach }) else panic("it's narrow")
  }

  for sum in -70..70 {
    fewest = List.filled_by(4, count => count).first_where(count => not layer.rules_out(count, sum))
    expect fewest == match sum {
      0 => some(0)
      -2 | 7 | 9 => some(1)
      5 | 16 => some(2)
      14 => some(3)
      else => none
    }
  }
}

test "a layer has cells only for the needed sums, and says nothing of the others" {
  amounts: List<Cents> = [9]
  layer = Layer.at_end(amounts, wide).next(amounts, 3, Span { low: 7, high: 20 })
    else panic("it's narrow")

  expect layer.first == 9 and layer.fewest == [1]
  expect layer.rules_out(1, each(7, 8, 10, 19)) and not layer.rules_out(1, each(6, 9, 20))
}

test "a layer has no cells beyond the sums of its limit" {
  amounts: List<Cents> = [-3, -3, 5, 5]
  var layer = Layer.at_end(amounts, wide)
  for reach in [90, 80, 70, 60] {
    layer = layer.next(amounts, 1, Span { low: -reach, high: reach }) else panic("it's narrow")
  }

  expect layer.first == -3 and layer.fewest.size == 9
}

test "a layer that's too wide isn't built" {
  amounts: List<Cents> = [max_width]
  last = Layer.at_end(amounts, Span { low: -(1 << 40), high: 1 << 40 })
  expect last.next(amounts, 3, Span { low: 0, high: 1 << 30 }) is none
}
