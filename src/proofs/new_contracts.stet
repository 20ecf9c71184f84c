// Proves that a contract needs no figures before its first reset.
import ../contracts { Contract }
import ../editions { Indexes }
import ../schedule { Fixing }

// Whatever has been published, it isn't refused over a figure, and all is at the opening price.
pub proof fn a_new_contract_needs_no_figures(contract: Contract, indexes: Indexes) {
  require contract.is_new()
  claim if contract.reprice(indexes) fails problem {
    problem is not :no_figure(_, _)
      | :no_overlap(_, _, _)
      | :gap_too_long(_, _, _)
      | :price_out_of_range(_)
  }

  claim if contract.reprice(indexes) returns repriced {
    repriced.path.size == 1 and every correction in repriced.corrections {
      correction.price == contract.formula.opening_price
    }
  }

  // Its only fixing is the opening one.
  prove every fixings: List<Fixing> {
    if contract.are_fixings(fixings) { fixings.size == 1 }
  }
}
