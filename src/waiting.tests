import ./samples { drawn }

test "a queue leads to a station or a charger without a gap" {
  expect stray_queues(drawn(each(" Q > Q > P", " C < Q"))).is_empty()
  expect stray_queues(drawn(" Q > . > Q > P > Q")) == [Cell(0, 0), Cell(4, 0)]
}

test "a bay or a queue needs a way in and a way out" {
  expect unreachable_places(drawn(" C = Q = B")).is_empty()
  expect unreachable_places(drawn(each(" C = . > B", " C = . < B", " C = . < Q"))) == [Cell(2, 0)]
}
