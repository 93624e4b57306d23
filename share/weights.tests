test "a newcomer starts in the middle, and rulings move them" {
  expect Record {}.weight() == 50
  expect Record { upheld: 1 }.weight() == 66
  expect Record { upheld: 2 }.weight() == 75
  expect Record { rejected: 1 }.weight() == 33
  expect Record { upheld: 7, rejected: 1 }.weight() == 80
}

test "the longest records stay within the scale" {
  expect Record { upheld: 1 << 56 }.weight() == 99
  expect Record { rejected: 1 << 56 }.weight() == 0
}

test "a rough weight is rounded down to a multiple of 50" {
  expect [0, 49, 50, 99, 100, 149, 150, 248].map(weight => rough_label(rounded_down(weight)))
    == ["under 50", "under 50", "50+", "50+", "100+", "100+", "150+", "200+"]
}
