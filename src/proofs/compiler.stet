// Why the rules that `fill` puts in the image are those whose typos are listed as kept.
part of compiler

// Dropping a typo doesn't change what was kept ahead of it.
proof fn earlier_are_unchanged(
  before: [Verdict],
  after: [Verdict],
  queue: [Candidate],
  place: Int,
) {
  require 0 <= place <= queue.size
  require every at in 0..place { queue[at].is_kept(after) == queue[at].is_kept(before) }
  decreases place
  claim every at in 0..=place {
    identical(kept_among(after, queue[..at]), kept_among(before, queue[..at]))
      and keeps_all_plain(after, queue[..at]) == keeps_all_plain(before, queue[..at])
  }

  if place > 0 { earlier_are_unchanged(before, after, queue, place - 1) }
}

// The image has the rules in the queue's order, and the verdicts have them in the lines' order.
proof fn table_holds_kept_rules(
  table: Image,
  screened: [Verdict],
  verdicts: [Verdict],
  queue: [Candidate],
) {
  require lists_kept(queue, screened) and drops_only_for_room(screened, verdicts)
  require encoder.holds_just(table, kept_among(verdicts, queue))
  require encoder.holds_exceptions(table, kept_among(verdicts, queue))
  claim encoder.holds_just(table, kept_rules(verdicts))
  claim encoder.holds_exceptions(table, kept_rules(verdicts))

  prove every index, verdict in verdicts {
    if verdict is :kept(kept, _) {
      any each in queue {
        each.index == index and each.is_kept(verdicts) and each.rule == kept
      }
    }
  }

  encoder.order_is_ignored(table, kept_among(verdicts, queue), kept_rules(verdicts))
}
