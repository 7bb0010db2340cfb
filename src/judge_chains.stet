// Why the judge is right about which pins are relevant: its verdicts, stated in terms of the chains
// among them.
part of judge

// Pins are accepted exactly when each is on a chain of pins that breaks the handbook. So a second
// witness is welcome, and one irrelevant pin spoils a proof.
pub proof fn relevant_pins_are_accepted(pins: [Record]) {
  claim (judge(pins) == :proof)
    == (pins.size > 0 and every at in 0..pins.size { is_relevant(pins, at) })
  claim (judge(pins) == :consistent) == every at in 0..pins.size { not is_relevant(pins, at) }

  spec found = windows(pins)
  impossible_is_relevant(pins, found)
}

// A refusal counts the irrelevant pins correctly.
pub proof fn irrelevant_pins_are_counted(pins: [Record]) {
  claim if judge(pins) is :cluttered(count) {
    count == range_list(0, pins.size).count(at => not is_relevant(pins, at))
  }

  spec found = windows(pins)
  impossible_is_relevant(pins, found)
}

// Without circles, a contradiction takes as many pins as its chain has links.
pub proof fn a_contradiction_takes_a_whole_chain(pins: [Record], length: Int) {
  require evidence.ends_within_the_day(pins) and evidence.breaks_no_sooner(pins, length)
  claim judge(pins) == :consistent or pins.size >= length

  spec found = windows(pins)
  relevant_pins_are_accepted(pins)
  windows_open_within_the_day(pins, found)
  prove every trail: Trail {
    if is_broken(pins, trail.links) { pins.size >= length }
  } by {
    windows_rise(pins, found, trail.links)
    pigeonhole_in_range(trail.links, at => at, 0, pins.size)
  }
}

// Sorting by `earliest` puts each pin after all that it waits for.
pub proof fn windows_follow_the_waits(pins: [Record]) {
  claim if evidence.ends_within_the_day(pins) {
    every earlier in 0..pins.size {
      every later in 0..pins.size {
        if gap(pins, earlier, later) > 0 {
          windows(pins)[earlier].earliest < windows(pins)[later].earliest
        }
      }
    }
  }

  windows_open_within_the_day(pins, windows(pins))
}

// Each window along a chain opens later than those before it, so no pin comes up twice.
proof fn windows_rise(pins: [Record], found: [Window], links: [Int]) {
  require are_justified(pins, found) and are_settled(pins, found) and is_chain(pins, links)
  require every window in found { window.earliest <= last_minute }
  claim every k in 0..links.size {
    every j in 0..k { found[links[j]].earliest < found[links[k]].earliest }
  }

  if links.size > 1 {
    windows_rise(pins, found, links[..links.size - 1])
    prove is_settled(pins, found, links[links.size - 2], links[links.size - 1])
  }
}

proof fn windows_open_within_the_day(pins: [Record], found: [Window]) {
  require are_justified(pins, found) and are_settled(pins, found)
  claim evidence.ends_within_the_day(pins)
    == every window in found { window.earliest <= last_minute }

  prove every at in 0..pins.size {
    if evidence.ends_within_the_day(pins) { found[at].earliest <= last_minute }
  } by {
    spec trail = Trail { links: lead_in(pins, found, at, found[at].earliest) }
    prove is_chain(pins, trail.links) and soonest(pins, trail.links) <= last_minute
  }

  prove every trail: Trail {
    if is_chain(pins, trail.links) and every window in found { window.earliest <= last_minute } {
      soonest(pins, trail.links) <= last_minute
    }
  } by {
    chain_holds_back(pins, found, trail.links)
  }
}

proof fn impossible_is_relevant(pins: [Record], found: [Window]) {
  require are_justified(pins, found) and are_settled(pins, found)
  claim every at in 0..pins.size { found[at].is_impossible() == is_relevant(pins, at) }

  prove every at in 0..pins.size {
    if found[at].is_impossible() { is_relevant(pins, at) }
  } by {
    spec head = lead_in(pins, found, at, found[at].earliest)
    lead_out(pins, found, head, at)
  }

  prove every path: Trail {
    if is_broken(pins, path.links) {
      every at in path.links { found[at].is_impossible() }
    }
  } by {
    broken_is_impossible(pins, found, path.links, path.links.size - 1)
  }
}

// A chain that keeps the pin at `at` waiting until `time`, found by tracing its window back.
spec fn lead_in(pins: [Record], found: [Window], at: Int, time: Int) -> [Int] {
  require are_justified(pins, found) and 0 <= at < pins.size and time <= found[at].earliest
  claim is_chain(pins, result) and result[result.size - 1] == at and soonest(pins, result) >= time
  decreases max(time, 0)

  if time <= not_before(pins, at) { return [at] }
  earlier =
    range_list(0, pins.size).find_where(each => holds_back(pins, found, each, at)) else return [at]
  lead_in(pins, found, earlier, time - gap(pins, earlier, at)) + [at]
}

// A chain that overruns its last pin's window can be carried on until it breaks.
proof fn lead_out(pins: [Record], found: [Window], links: [Int], at: Int) {
  require are_justified(pins, found) and is_chain(pins, links) and links.has(at)
  require soonest(pins, links) > found[links[links.size - 1]].latest
  claim is_relevant(pins, at)
  decreases max(last_minute + 1 - soonest(pins, links), 0)

  spec last = links[links.size - 1]
  spec next = range_list(0, pins.size).find_where(each => hurries(pins, found, last, each))
  if soonest(pins, links) > not_after(pins, last) {
    // It's broken already, so this is the chain that makes the pin relevant.
    prove is_broken(pins, links)
  } else if next is some(later) {
    lead_out(pins, found, links + [later], at)
  }
}

// A window never opens sooner than a chain that leads to it allows.
proof fn chain_holds_back(pins: [Record], found: [Window], links: [Int]) {
  require are_justified(pins, found) and are_settled(pins, found) and is_chain(pins, links)
  claim found[links[links.size - 1]].earliest >= min(soonest(pins, links), last_minute + 1)

  if links.size > 1 { chain_holds_back(pins, found, links[..links.size - 1]) }
}

// Works back along a chain that overruns its last pin's window.
proof fn broken_is_impossible(pins: [Record], found: [Window], links: [Int], last: Int) {
  require are_justified(pins, found) and are_settled(pins, found) and is_chain(pins, links)
  require last == links.size - 1
    and found[links[last]].latest < min(soonest(pins, links), last_minute + 1)
  claim every at in links { found[at].is_impossible() }

  chain_holds_back(pins, found, links)
  if last > 0 { broken_is_impossible(pins, found, links[..last], last - 1) }
}
