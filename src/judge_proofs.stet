// Why the judge is right: its verdicts, stated in terms of the timelines that could explain the
// pins.
part of judge

// Pins that could all be true are never called a contradiction.
pub proof fn true_pins_are_consistent(pins: [Record], times: [Minute]) {
  require explains(times, pins, none)
  claim judge(pins) == :consistent

  nothing_is_impossible(pins, windows(pins), times, none)
}

// Pins are only called consistent if some timeline explains them.
pub proof fn consistent_pins_could_be_true(pins: [Record]) {
  require judge(pins) == :consistent
  claim explains(windows(pins).map(window => Minute(window.earliest)), pins, none)
}

// If the rest could be true whichever pin is taken out, no pin is called irrelevant. With the rule
// above, that means that every contradiction with nothing to spare is accepted.
pub proof fn needed_pins_are_accepted(pins: [Record], alibis: [List<Minute>]) {
  require alibis.size == pins.size and every at in 0..pins.size { explains(alibis[at], pins, at) }
  claim judge(pins) is not :cluttered(_)

  spec found = windows(pins)
  if found.find_where(window => not window.is_impossible()) is some(spare) {
    nothing_is_impossible(pins, found, alibis[spare], spare)
  }
}

// Each bound comes from a written time, the ends of the day or a rule.
spec fn are_justified(pins: [Record], found: [Window]) -> Bool {
  found.size == pins.size and every at in 0..pins.size {
    is_earliest_justified(pins, found, at) and is_latest_justified(pins, found, at)
  }
}

spec fn is_earliest_justified(pins: [Record], found: [Window], at: Int) -> Bool {
  written = written_window(pins[at]).earliest
  found[at].earliest == written
    or (written < found[at].earliest <= last_minute + 1
      and any earlier in 0..pins.size { holds_back(pins, found, earlier, at) })
}

spec fn is_latest_justified(pins: [Record], found: [Window], at: Int) -> Bool {
  written = written_window(pins[at]).latest
  found[at].latest == written
    or (-1 <= found[at].latest < written
      and any later in 0..pins.size { hurries(pins, found, at, later) })
}

spec fn holds_back(pins: [Record], found: [Window], earlier: Int, later: Int) -> Bool {
  handbook.wait(pins[earlier], pins[later]) is some(wait)
    and found[later].earliest <= found[earlier].earliest + wait
}

spec fn hurries(pins: [Record], found: [Window], earlier: Int, later: Int) -> Bool {
  handbook.wait(pins[earlier], pins[later]) is some(wait)
    and found[earlier].latest >= found[later].latest - wait
}

// How far the windows could still shrink, in all.
spec fn room(found: [Window]) -> Int {
  found.sum(window => max(last_minute + 1 - window.earliest, 0) + max(window.latest + 1, 0))
}

// No rule would shrink a window any further.
spec fn are_settled(pins: [Record], found: [Window]) -> Bool {
  every earlier in 0..pins.size {
    every later in 0..pins.size { is_settled(pins, found, earlier, later) }
  }
}

spec fn is_settled(pins: [Record], found: [Window], earlier: Int, later: Int) -> Bool {
  if handbook.wait(pins[earlier], pins[later]) is some(wait) {
    found[later].earliest >= min(found[earlier].earliest + wait, last_minute + 1)
      and found[earlier].latest <= max(found[later].latest - wait, -1)
  }
}

// Whether `times` explains every pin that has an impossible window, and perhaps others.
spec fn covers(pins: [Record], found: [Window], times: [Minute], ignored: Size?) -> Bool {
  are_justified(pins, found)
    and are_settled(pins, found)
    and explains(times, pins, ignored)
    and (if ignored is some(at) { at < pins.size and not found[at].is_impossible() })
}

// The bounds of an impossible window come only from other impossible ones. So a timeline that
// explains all of those would have to put each inside its window, which it can't.
proof fn nothing_is_impossible(pins: [Record], found: [Window], times: [Minute], ignored: Size?) {
  require covers(pins, found, times, ignored)
  claim every window in found { not window.is_impossible() }

  if found.find_where(window => window.is_impossible()) is some(at) {
    not_too_early(pins, found, times, ignored, at)
    not_too_late(pins, found, times, ignored, at)
  }
}

proof fn not_too_early(pins: [Record], found: [Window], times: [Minute], ignored: Size?, at: Int) {
  require covers(pins, found, times, ignored) and 0 <= at < pins.size and found[at].is_impossible()
  claim times[at] >= found[at].earliest
  decreases times[at]

  prove every earlier in 0..pins.size {
    if holds_back(pins, found, earlier, at) { times[at] >= found[at].earliest }
  } by {
    // So the timeline can't be ignoring it, and the same argument applies to it.
    prove found[earlier].is_impossible()
    not_too_early(pins, found, times, ignored, earlier)
  }
}

// The mirror image of `not_too_early`.
proof fn not_too_late(pins: [Record], found: [Window], times: [Minute], ignored: Size?, at: Int) {
  require covers(pins, found, times, ignored) and 0 <= at < pins.size and found[at].is_impossible()
  claim times[at] <= found[at].latest
  decreases last_minute - times[at]

  prove every later in 0..pins.size {
    if hurries(pins, found, at, later) { times[at] <= found[at].latest }
  } by {
    not_too_late(pins, found, times, ignored, later)
  }
}
