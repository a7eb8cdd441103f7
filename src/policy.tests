fn fewest_needed(
  comparison: Comparison,
  numerator: Count,
  denominator: Count,
  present: Size,
) -> Int {
  majority = Majority { comparison, numerator, denominator }
  for in_favor in 0..=present {
    if majority.is_reached(in_favor, present) { return in_favor }
  }

  panic("a unanimous vote passes")
}

expect fewest_needed(:more_than, 1, 2, 1) == 1
expect fewest_needed(:more_than, 1, 2, 8) == 5
expect fewest_needed(:more_than, 1, 2, 9) == 5
expect fewest_needed(:at_least, 2, 3, 9) == 6
expect fewest_needed(:at_least, 2, 3, 10) == 7
expect fewest_needed(:more_than, 2, 3, 9) == 7
expect fewest_needed(:at_least, 1, 1, 9) == 9
