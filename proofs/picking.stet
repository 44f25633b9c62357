// Why the positions that a search's verdict picks are the right selection.
part of selecting

spec fn Verdict.picks(self, position: Int) -> Bool {
  kept = @kept()
  kept.is_ahead(position) or (kept.is_tied(position) and kept.tied_below(position) < @place)
}

spec fn Verdict.is_picked_by(self, index: Int, bitmap: Bitmap) -> Bool {
  @round.has_segment(index)
    and bitmap.size == @round.segments[index].size
    and every p in 0..bitmap.size { bitmap.has(p) == @picks(index * segment_bits + p) }
}

// A tie gets one of its segment's places just if it gets one of the whole search's.
proof fn places_are_shared(verdict: Verdict, index: Int, part: Ties) {
  spec kept = verdict.kept()
  spec tied = part.bitmap
  spec places = verdict.left_for(index) - verdict.left_for(index + 1)

  require kept.is_tracked_by(index, part), kept.goal is :positions

  claim every p in 0..kept.segments[index].size {
    verdict.picks(index * segment_bits + p)
      == (has_position(part.ahead, p) or (has_position(tied, p) and set_below(tied, p) < places))
  } by {
    size = kept.segments[index].size
    ties_are_counted(kept, index, p, q => has_position(tied, q))
    ties_are_counted(kept, index, size, q => has_position(tied, q))
    count_grows(p + 1, size, q => has_position(tied, q))
  }
}

spec fn Verdict.gives(self, chosen: Mask) -> Bool {
  chosen.size == @round.among.size and every p in 0..chosen.size { chosen.has(p) == @picks(p) }
}

proof fn picks_are_counted(verdict: Verdict, chosen: Mask, end: Int) {
  spec kept = verdict.kept()

  require verdict.gives(chosen), verdict.place >= 0, 0 <= end <= chosen.size

  claim count_below(end, p => chosen.has(p))
    == kept.ahead_below(end) + min(kept.tied_below(end), verdict.place)

  if end > 0 { picks_are_counted(verdict, chosen, end - 1) }
}

// Either the ties all have the same number, or there's a place for each of them.
spec fn Verdict.is_final(self) -> Bool {
  @is_fair() and (@cut.lowest == 0 or @place == @kept().tied_below(@round.among.size))
}

proof fn pick_beats(verdict: Verdict, winner: Int, loser: Int) {
  spec kept = verdict.kept()

  require verdict.is_final(), verdict.picks(winner), kept.is_chosen(loser), not verdict.picks(loser)

  claim kept.order.beats(kept.segments, winner, loser)

  upper_decides(
    number_of(kept.segments, winner),
    number_of(kept.segments, loser),
    0,
    kept.span.lowest,
  )
  count_grows(loser + 1, kept.among.size, p => kept.is_tied(p))
  if loser <= winner { count_grows(loser, winner, p => kept.is_tied(p)) }
}

proof fn picks_rank_first(verdict: Verdict, chosen: Mask) {
  spec round = verdict.round

  require verdict.is_final(), verdict.gives(chosen)

  claim round.order.ranks_first(round.segments, round.among, chosen)

  prove every winner in 0..chosen.size {
    every loser in 0..chosen.size {
      if chosen.has(winner) and round.among.has(loser) and not chosen.has(loser) {
        round.order.beats(round.segments, winner, loser)
      }
    }
  } by {
    pick_beats(verdict, winner, loser)
  }
}
