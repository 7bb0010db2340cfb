// Why two looks at the camera are always enough. A broken chain has four checklist entries at most,
// and a look at one of them tells whether the lie is further down. No code uses this module.
import ./audit { Audit }
import ./cases { Case }
import ./evidence { Trail, gap, is_broken, is_broken_among, is_chain, soonest }
import ./judge
import ./records { Minute, Record }

// The player's method has three steps, each of which gives a place on a broken chain. They're told
// only the records, and the times that the camera has shown.
spec fn first_look(file: [Record], links: [Int]) -> Int {
  min(top_entry(file, links) + 1, bottom_entry(file, links))
}

spec fn second_look(file: [Record], links: [Int], first_seen: Minute) -> Int {
  first = first_look(file, links)
  if is_lie_by(file, links, first, first_seen) { top_entry(file, links) } else { first + 1 }
}

spec fn conclusion(file: [Record], links: [Int], first_seen: Minute, second_seen: Minute) -> Int {
  second = second_look(file, links, first_seen)
  if is_lie_by(file, links, second, second_seen) { second } else { second + 1 }
}

// Whether a look puts the lie at this place or above it: the written time isn't the camera's, or
// the waits down to it end too late for the camera's.
spec fn is_lie_by(file: [Record], links: [Int], place: Int, seen: Minute) -> Bool {
  0 <= place < links.size
    and (soonest(file, links[..place + 1]) > seen
      or (file.get(links[place])?.time is some(written) and written != seen))
}

spec fn top_entry(file: [Record], links: [Int]) -> Int {
  links.find_where(at => is_entry(file, at)) else 0
}

spec fn bottom_entry(file: [Record], links: [Int]) -> Int {
  links.find_last_where(at => is_entry(file, at)) else 0
}

spec fn is_entry(file: [Record], at: Int) -> Bool { file.get(at)?.ledger() == :checklist }

// On this chain, the method looks at two checklist entries at most, and ends at the false one.
spec fn finds_the_lie(dealt: Case, links: [Int]) -> Bool {
  first = links.get(first_look(dealt.file, links)) else return false
  first_seen = dealt.true_times.get(first) else return false
  second = links.get(second_look(dealt.file, links, first_seen)) else return false
  second_seen = dealt.true_times.get(second) else return false
  is_entry(dealt.file, first)
    and is_entry(dealt.file, second)
    and links.get(conclusion(dealt.file, links, first_seen, second_seen)) == dealt.forged
}

// Whatever proof was accepted, it has a broken chain, and the method works on whichever is chosen.
pub proof fn two_looks_are_enough(work: Audit) {
  require work.is_proved
  claim any trail: Trail { is_broken_among(work.dealt.file, work.pins, trail.links) }
  claim every trail: Trail {
    if is_broken_among(work.dealt.file, work.pins, trail.links) {
      finds_the_lie(work.dealt, trail.links)
    }
  } by {
    the_method_works(work.dealt, trail.links)
  }

  spec pinned = cases.pick(work.dealt.file, work.pins)
  judge.relevant_pins_are_accepted(pinned)
  evidence.a_broken_chain_carries_over(work.dealt.file, work.pins, pinned, 0)
}

proof fn the_method_works(dealt: Case, links: [Int]) {
  require is_broken(dealt.file, links)
  claim finds_the_lie(dealt, links)

  if not links.has(dealt.forged) { true_links_hold(dealt, links, 0) }
  spec lie = links.find(dealt.forged) else 0
  prove links[lie] == dealt.forged and is_entry(dealt.file, links[lie])
  spec top = top_entry(dealt.file, links)
  spec bottom = bottom_entry(dealt.file, links)
  prove top <= lie <= bottom
  stages_rise(dealt.file, links)
  prove bottom <= top + 3 and every place in top..=bottom { is_entry(dealt.file, links[place]) }

  spec first = first_look(dealt.file, links)
  a_look_halves_the_chain(dealt, links, lie, first)
  spec second = second_look(dealt.file, links, dealt.true_times[links[first]])
  a_look_halves_the_chain(dealt, links, lie, second)
}

proof fn a_look_halves_the_chain(dealt: Case, links: [Int], lie: Int, place: Int) {
  require is_broken(dealt.file, links) and 0 <= place < links.size
  require 0 <= lie < links.size and links[lie] == dealt.forged
  claim is_lie_by(dealt.file, links, place, dealt.true_times[links[place]]) == (lie <= place)

  stages_rise(dealt.file, links)

  // The false entry is on the chain just once, so every other link is true.
  prove every other in 0..links.size { other == lie or links[other] != dealt.forged }
  if place < lie {
    true_links_hold(dealt, links[..place + 1], 0)
  } else if not is_lie_by(dealt.file, links, place, dealt.true_times[links[place]]) {
    true_links_hold(dealt, links, place)
  }
}

// If the waits are over in time at `from`, and every record below it is true, so they are at the
// end.
proof fn true_links_hold(dealt: Case, links: [Int], from: Int) {
  require is_chain(dealt.file, links) and 0 <= from < links.size
  require soonest(dealt.file, links[..from + 1]) <= dealt.true_times[links[from]]
  require every place in from + 1..links.size { links[place] != dealt.forged }
  claim soonest(dealt.file, links) <= dealt.true_times[links[links.size - 1]]

  spec last = links.size - 1
  if from < last {
    true_links_hold(dealt, links[..last], from)

    // That's so even after the false entry, since a lie never changes the thing that it started.
    prove dealt.true_times[links[last - 1]] + gap(dealt.file, links[last - 1], links[last])
      <= dealt.true_times[links[last]]
  }
}

// The checklist has stages 1 to 4.
spec fn stage(record: Record) -> Int {
  match record.event {
    :badged_in(_) | :let_in(_) | :delivered(_, _) | :measured(_, _) => 0
    :passed(_) | :switched_on(_, _) | :floated(_) | :stowed(_, _, _, _) => 1
    :thawed(_, _, _) => 2
    :cooked(_, _, _, _) => 3
    :tasted(_, _) => 4
    :sold(_, _, _) => 5
  }
}

// Once a chain reaches the checklist, each link takes it to a later stage.
proof fn stages_rise(file: [Record], links: [Int]) {
  require is_chain(file, links)
  claim every below in 0..links.size {
    every above in 0..below {
      if stage(file[links[above]]) > 0 {
        stage(file[links[below]]) >= stage(file[links[above]]) + (below - above)
      }
    }
  }

  if links.size > 1 { stages_rise(file, links[..links.size - 1]) }
}
