import ./times { hours }

test "touching pieces are joined, in whatever order they come" {
  expect join_touching([hours(13, 17), hours(10, 12), hours(8, 10)])
    == [hours(8, 12), hours(13, 17)]
}

test "an empty interval is dropped, even inside another" {
  expect join_touching([]) == []
  expect join_touching([hours(8, 12), hours(9, 9), hours(20, 20)]) == [hours(8, 12)]
}

test "a backward interval is refused" {
  expect join_touching([hours(8, 12), hours(17, 13)]) fails ActivityError.backward(hours(17, 13))
}

test "time that's supplied twice is refused" {
  other = each(hours(8, 12), hours(9, 10), hours(11, 13))
  expect join_touching([hours(8, 12), hours(1, 2), other]) fails ActivityError.overlap(
    hours(8, 12),
    other,
  )
}
