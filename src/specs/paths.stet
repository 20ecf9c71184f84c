// Says what has to hold while src/paths.stet and src/readings.stet work a path out.
part of contracts

// Whether the draft is the start of the path, and has the anchor that the next reset needs.
spec fn Contract.is_draft(
  self,
  editions: [List<Edition>],
  fixings: [Fixing],
  draft: Draft,
) -> Bool {
  path = draft.resets
  path.size > 0
    and @begins_path(editions, fixings, path)
    and @formula.keeps_limits(path)
    and @formula.has_rounded_prices(path)
    and draft.anchor == @formula.anchor(path, path.size)
    and @is_ratio(editions, fixings, draft.anchor, path[draft.anchor].closes, draft.anchor_ratio)
}

// Whether the market is the contract's, and has all that the opening average needs.
spec fn Contract.is_market(self, fixings: [Fixing], market: Market) -> Bool {
  @is_basis(market.editions, fixings, market.series)
    and market.limits == @limits()
    and @has_figures_for(market, fixings[0])
    and match market.timing {
      :at_cutoff => @close_after is none
      :on_closing(days, histories) =>
        @close_after == days and identical(editions_in(histories), market.editions)
    }
}

// Whether a fixing had a figure in each week or month by the cutoff, and no gap that's too long.
spec fn Contract.has_figures_for(self, market: Market, fixing: Fixing) -> Bool {
  @formula.has_figures(market.series, [fixing])
    and has_no_long_gap(market.series, [fixing], market.limits)
}
