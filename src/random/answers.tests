// Ways to compare one contract's answers, for the tests in this folder.
import ../contracts { Contract }
import ../editions { Indexes }
import ../model
import ../problems { Problem }

pub fn problem_of(contract: Contract, indexes: Indexes) -> Problem? {
  _ = contract.reprice(indexes) catch problem { return problem }
  none
}

// Expects the same prices and corrections from both sets of indexes, or the same refusal.
pub fn expect_alike(contract: Contract, before: Indexes, after: Indexes) {
  expect problem_of(contract, after) == problem_of(contract, before)
  if problem_of(contract, before) is none {
    expect contract.reprice(after) == contract.reprice(before)
  }
}

pub fn expect_refused_as_modeled(contract: Contract, indexes: Indexes) {
  expect contract.reprice(indexes) fails problem and model.problems(contract, indexes).has(problem)
}
