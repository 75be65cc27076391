// Turns a table of weights into whole numbers that meet fixed row and column totals, with divisors
// that let anyone check each cell by hand. This is known as biproportional apportionment.

pub module

import ./model/answer
import ./model/bottleneck
import ./model/fraction
import ./model/request
import ./model/ties
import ./solver/feasibility
import ./solver/rounding
import ./solver/search as solver

pub type Limits = request.Limits
pub type Request = request.Request
pub type Answer = answer.Answer
pub type Tie = answer.Tie
pub type Hold = answer.Hold
pub type Fraction = fraction.Fraction
pub type Mistake = request.Mistake
pub type Bottleneck = bottleneck.Bottleneck
pub type Side = request.Side

pub type Problem = malformed(Mistake) | impossible(Bottleneck)

pub Problem is Shown {
  fn text(self) -> Text {
    match self {
      :malformed(mistake) => "{mistake}"
      :impossible(reason) => "{reason}"
    }
  }
}

// Returns the table of whole numbers and its divisors. If several tables tie, it returns one of
// them, and marks the cells in which they differ. A divisor keeps more than `divisor_digits` where
// rounding it would make a cell come out wrong by hand.
pub fn solve(wanted: Request) -> Answer fails Problem {
  claim if succeeds {
    answer.meets_totals(wanted, result.counts) and result.is_explained_by_divisors(wanted)
  }

  claim if succeeds { ties.are_real(wanted, result) }
  claim if succeeds { free_answer_stands(wanted, result) }
  claim (fails :malformed(_)) == not wanted.is_well_formed()
  claim if fails :malformed(mistake) { wanted.has_mistake(mistake) }
  claim if fails :impossible(reason) { reason.is_real(wanted) }

  // Digits change nothing but the divisors.
  spec without_digits = Request { ..wanted, divisor_digits: none }
  claim if succeeds {
    solve_unrounded(without_digits) returns same and result.has_same_cells(same)
  }

  claim if fails :impossible(reason) {
    solve_unrounded(without_digits) fails :impossible(same) and same == reason
  }

  if wanted.mistake() is some(mistake) { fail :malformed(mistake) }
  digits = wanted.divisor_digits else return solve_unrounded(wanted)

  plain = Request { ..wanted, divisor_digits: none }
  found = solve_unrounded(plain)
  spec unrounded = found
  rounded = rounding.round_divisors(wanted, found, digits)
  proof ties.stay_real(plain, unrounded, wanted, rounded)
  proof free_answer_still_stands(plain, unrounded, wanted, rounded)
  rounded
}

fn solve_unrounded(wanted: Request) -> Answer fails Problem {
  proved require wanted.is_well_formed()
  claim if succeeds {
    answer.is_valid(wanted, result) and ties.are_real(wanted, result)
  }

  claim if succeeds { free_answer_stands(wanted, result) }
  claim if fails problem { problem is :impossible(reason) and reason.is_real(wanted) }

  if feasibility.find_bottleneck(wanted) is some(reason) { fail :impossible(reason) }

  // A search with limits may leave a quotient past one that the table would have kept anyway, so
  // the search without them goes first.
  free = search(wanted.without_limits())
  if not wanted.has_limits() or (not free.has_ties() and free.is_valid_for(wanted)) { return free }
  search(wanted)
}

fn search(possible: Request) -> Answer {
  claim answer.is_valid(possible, result) and ties.are_real(possible, result)

  found = solver.find_answer(possible)
  if not found.is_valid_for(possible) { panic("the search found an answer that breaks the rules") }
  if not ties.are_on_rings(possible, found) { panic("the search marked a cell that can't change") }
  found
}

// The answer without limits stands, unless it's tied or the limits make it invalid. Only its
// divisors can change, and only if digits were asked for.
spec fn free_answer_stands(wanted: Request, found: Answer) -> Bool {
  any free: Answer {
    is_kept = if wanted.divisor_digits is none {
      identical(found, free)
    } else {
      found.has_same_cells(free)
    }

    answer.is_valid(wanted.without_limits(), free)
      and ties.are_real(wanted.without_limits(), free)
      and (free.has_ties() or not answer.is_valid(wanted, free) or is_kept)
  }
}

proof fn free_answer_still_stands(plain: Request, found: Answer, asking: Request, rounded: Answer) {
  require identical(plain, Request { ..asking, divisor_digits: none }),
    asking.divisor_digits is not none
  require free_answer_stands(plain, found), rounded.has_same_cells(found)
  claim free_answer_stands(asking, rounded)

  prove every free: Answer {
    answer.is_valid(plain, free) == answer.is_valid(asking, free)
      and answer.is_valid(plain.without_limits(), free)
        == answer.is_valid(asking.without_limits(), free)
  }

  prove every free: Answer {
    if ties.are_real(plain.without_limits(), free) { ties.are_real(asking.without_limits(), free) }
  }
}
