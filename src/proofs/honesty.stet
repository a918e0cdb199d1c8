// That an honest download is never repetition. The server never calls these functions. They play
// any events at all on its ledger, so that their claims cover all that it could do.
part of ledger

// A piece as `Range.split_piece` cuts them.
pub data Delivery { host: Net, edition: Edition, piece: Range }
  where piece.end <= edition.size and piece.start / part_size == (piece.end - 1) / part_size

pub type Event = record(Delivery) | fade | forget | set_marks(Marks) | pardon(Net)

// A caller that was sent no byte more than 1 + retries times has no repetition and isn't slowed,
// however the ranges were cut and ordered, whatever anyone else fetched, and whatever was marked.
pub fn honest_fetches_are_free(policy: Policy, events: [Event], host: Net) -> ProofOnly<Bool> {
  claim result

  var ledger = Ledger(policy)
  for at, event in events {
    invariant ledger.policy == policy
    invariant every part: Part {
      ledger.sent(host, part)
        <= bytes_sent(events[..at], host, part.edition, part.range.start, part.range.end)
    }

    ledger.play(event)
  }

  spec is_honest = every edition: Edition {
    every offset in 0..edition.size {
      times_sent(events, host, edition, offset) <= 1 + policy.retries
    }
  }

  prove every part: Part {
    if is_honest {
      ledger.sent(host, part) <= (1 + policy.retries) * part.range.size()
    }
  } by {
    bytes_add_up(events, host, part.edition, part.range.start, part.range.end, 1 + policy.retries)
  }

  standing = ledger.standing(host)
  proof_only(not is_honest or (standing.repeated == 0 and standing.class is :normal))
}

spec fn times_sent(events: [Event], host: Net, edition: Edition, offset: Int) -> Int {
  events.count(
    event => event is :record(sent)
      and sent.host == host
      and sent.edition == edition
      and sent.piece.start <= offset < sent.piece.end
  )
}

// How many of the bytes from `start` up to `end` the event sent to `host`.
spec fn overlap(event: Event, host: Net, edition: Edition, start: Int, end: Int) -> Int {
  :record(sent) = event else return 0
  if sent.host != host or sent.edition != edition { return 0 }
  max(min(sent.piece.end, end) - max(sent.piece.start, start), 0)
}

spec fn bytes_sent(events: [Event], host: Net, edition: Edition, start: Int, end: Int) -> Int {
  events.sum(event => overlap(event, host, edition, start, end))
}

fn Ledger.play(edit self, event: Event) {
  claim @policy == old @policy
  claim every host: Net {
    every part: Part {
      @sent(host, part)
        <= (old self).sent(host, part)
          + overlap(event, host, part.edition, part.range.start, part.range.end)
    }
  }

  match event {
    :record(sent) => _ = @record(sent.host, sent.edition, sent.piece)
    :fade => @fade()
    :forget => @forget_lighter_half()
    :set_marks(marks) => @set_marks(marks)
    :pardon(block) => _ = @pardon(block)
  }
}

proof fn bytes_add_up(
  events: [Event],
  host: Net,
  edition: Edition,
  start: Int,
  end: Int,
  times: Int,
) {
  require 0 <= start <= end, times >= 0
  require every offset in 0..edition.size { times_sent(events, host, edition, offset) <= times }
  claim bytes_sent(events, host, edition, start, end) <= times * (end - start)
  decreases end - start

  if start < end {
    bytes_add_up(events, host, edition, start, end - 1, times)
    one_more_byte(events, host, edition, start, end - 1)
  }
}

proof fn one_more_byte(events: [Event], host: Net, edition: Edition, start: Int, end: Int) {
  require start <= end
  claim bytes_sent(events, host, edition, start, end + 1)
    == bytes_sent(events, host, edition, start, end) + times_sent(events, host, edition, end)
  claim end < edition.size or times_sent(events, host, edition, end) == 0
}
