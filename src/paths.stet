// Works out a contract's prices, one reset after another.
part of contracts

// Returns a reset for each fixing. The first is the opening price.
fn Contract.path(self, editions: [List<Edition>], fixings: [Fixing]) -> List<Reset> {
  proved require @has_sound_terms(fixings), @are_timely(editions)
  claim if succeeds {
    @is_path(editions, result) and @formula.has_rounded_prices(result)
  }

  claim if succeeds {
    result.size > 0 and result[0].price == @formula.opening_price and @formula.keeps_limits(result)
  }

  claim if fails problem { @has_problem(editions, problem) }

  opening = @formula.opening(fixings[0])

  // Until the first reset, no price depends on the index.
  if fixings.size == 1 {
    prove @is_path_on(editions, fixings, Series.of(Map()), [opening])
    return [opening]
  }

  market = @market(editions, fixings)
  var draft = Draft { resets: [opening], anchor: 0, anchor_ratio: Fraction.one() }

  // Each reset is priced before the next is read, so the earliest one with a problem is reported.
  for at in 1..fixings.size {
    invariant draft.resets.size == at and @is_draft(editions, fixings, draft)
    invariant @formula.has_figures(market.series, fixings[..at])
    invariant has_no_long_gap(market.series, fixings[..at], market.limits)

    reading = @reading(market, fixings, draft.resets)
    @add_reset(edit draft, fixings, reading, proof_only(editions))
  }

  prove @is_path_on(editions, fixings, market.series, draft.resets)
  draft.resets
}

// The resets so far. The next is measured from the price and the ratio of the one at `anchor`.
type Draft { resets: List<Reset>, anchor: Int, anchor_ratio: Fraction }

// Prices the next reset from its reading, and makes it the anchor if later ones start from it.
fn Contract.add_reset(
  self,
  edit draft: Draft,
  fixings: [Fixing],
  take reading: Reading,
  editions: ProofOnly<[List<Edition>]>,
) {
  proved require @are_fixings(fixings), @is_draft(editions, fixings, draft)
  proved require draft.resets.size < fixings.size
  proved require @is_ratio(editions, fixings, draft.resets.size, reading.closes, reading.ratio)
  claim if succeeds {
    draft.resets.size == old draft.resets.size + 1 and @is_draft(editions, fixings, draft)
  }

  claim if fails problem { @has_problem(editions, problem) }

  Reading { ratio, closes } = take reading
  at = draft.resets.size
  last = draft.resets[at - 1]
  growth = ratio.over(draft.anchor_ratio)
  spec since = anchor_at(draft.resets, draft.anchor)
  prove @is_growth(editions, fixings, at, since, closes, growth)
  prove if @formula.cannot_price(since.price, growth, last) {
    @leads_out_of_range(editions, fixings, draft.resets)
  }

  anchor_price = draft.resets[draft.anchor].price
  reset = Reset { ..@formula.reset(fixings[at], anchor_price, growth, last), closes }
  prove @is_reset(editions, fixings, at, since, last, reset)
  draft.resets.push(reset)
  if not @formula.carry_over and reset.outcome is not :held {
    draft.anchor = at
    draft.anchor_ratio = ratio
  }
}
