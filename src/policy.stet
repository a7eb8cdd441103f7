// What the city decides for a fiscal year: its threshold, its passing majority and its quorum.
import json { Json }
import ./values { Amount }

pub const max_council_size = 1_000

pub type Count = Int where 1 <= it <= max_council_size
pub type Comparison = more_than | at_least

// A share of the members who are present, such as more than 1/2 or at least 2/3. It's a fraction
// because no percentage is exactly two thirds.
pub data Majority is Json { comparison: Comparison, numerator: Count, denominator: Count }
  where is_majority(comparison, numerator, denominator),
    "must be a share that a tie doesn't reach and a unanimous vote does"

fn is_majority(comparison: Comparison, numerator: Count, denominator: Count) -> Bool {
  match comparison {
    :more_than => denominator <= 2 * numerator and numerator < denominator
    :at_least => denominator < 2 * numerator and numerator <= denominator
  }
}

pub fn Majority.is_reached(self, in_favor: Size, present: Size) -> Bool {
  // Whatever share the city chose, a tie or a minority never wins, and a unanimous vote always
  // does.
  claim if result and present > 0 { 2 * in_favor > present }
  claim if in_favor == present and present > 0 { result }

  match @comparison {
    :more_than => in_favor * @denominator > present * @numerator
    :at_least => in_favor * @denominator >= present * @numerator
  }
}

pub data Policy is Json { threshold: Amount, majority: Majority, quorum: Count }
