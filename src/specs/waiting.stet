// Says what each wait in src/waiting.stet is for.
part of contracts

// Whether the index that's in force on a date has a figure for it.
spec fn Contract.has_figure(self, seen: [List<Edition>], date: Date) -> Bool {
  figure_at(seen, @links_for(date), date) > 0
}

// Whether the averaged days have no longer gap than the limit allows.
spec fn Contract.keeps_to(self, limit: GapLimit, seen: [List<Edition>], averaged: Period) -> Bool {
  every gap: Period { not (limit.forbids(averaged, gap) and @is_blank(seen, gap)) }
}
