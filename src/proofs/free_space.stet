// Why the gaps that are stored are the real ones, which lie between the taken spans.
part of free_space

// A free span is in one gap or above the top, since the byte just past a gap is taken.
proof fn free_spans_are_known(space: FreeSpace) {
  claim every span: Span {
    if span.is_free(space.taken) and span.start < space.top {
      any gap: Span {
        space.gaps.has(gap) and gap.start <= span.start and span.end() <= gap.end()
      }
    }
  } by {
    prove every gap: Span {
      if space.gaps.has(gap) and gap.has(span.start) { span.end() <= gap.end() }
    }
  }
}

proof fn stored_gap_is_real(space: FreeSpace, gap: Span) {
  require space.gaps.has(gap)
  claim gap.is_gap(space.taken)

  prove is_accounted_for(gap.end(), space.gaps, space.taken)
  prove gap.start == 0 or is_accounted_for(gap.start - 1, space.gaps, space.taken)
}

proof fn gaps_are_known(space: FreeSpace) {
  claim every gap: Span { space.gaps.has(gap) == gap.is_gap(space.taken) }

  prove every gap: Span {
    if space.gaps.has(gap) { gap.is_gap(space.taken) }
  } by {
    stored_gap_is_real(space, gap)
  }
}
