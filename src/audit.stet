// The player's work on one case: their pins, and whether they've closed it.
import ./cases { Case }
import ./judge { Verdict }

pub const max_stars = 5

pub type Stars = Int where 1 <= it <= max_stars

pub type Audit {
  pub readonly dealt: Case,
  // Positions in the case's file, in the order that they were pinned.
  pub readonly pins: List<Size> = [],
  // The records of the solution that nudges have given away.
  pub readonly hinted: List<Size> = [],
  pub readonly stars: Stars = max_stars,
  pub readonly is_closed: Bool = false,
}
  claim every at in @pins { at < @dealt.file.size }
  claim @pins.all_distinct(at => at)
  // Only a proof closes a case, and the entry that's then exposed is one that the player pinned.
  claim if @is_closed {
    judge.judge(cases.pick(@dealt.file, @pins)) == :proof and @pins.has(@dealt.forged)
  }
  // It takes a whole chain, and pinning everything won't do.
  claim if @is_closed {
    @pins.size >= cases.chain_length(@dealt.number)
      and any at in 0..@dealt.file.size { not @pins.has(at) }
  }

pub fn Audit.new(take dealt: Case) -> Audit { Audit { dealt } }

// The pins of a closed case are its proof, so they stay as they are.
pub fn Audit.toggle_pin(edit self, at: Size) {
  require at < @dealt.file.size
  claim every other: Size {
    @pins.has(other) == ((old @pins).has(other) != (other == at and not @is_closed))
  }

  if @is_closed { return }
  if @pins.has(at) { @pins.retain(pin => pin != at) } else { @pins.push(at) }
}

pub fn Audit.unpin_all(edit self) {
  if not @is_closed { @pins.clear() }
}

pub fn Audit.accuse(edit self) -> Verdict {
  claim result == judge.judge(cases.pick(@dealt.file, @pins)) and @is_closed == (result == :proof)
  claim @pins == old @pins and @dealt == old @dealt

  verdict = judge.judge(cases.pick(@dealt.file, @pins))
  prove if not @pins.has(@dealt.forged) { verdict == :consistent } by {
    cases.untouched_pins_are_consistent(@dealt, @pins)
  }

  proof {
    cases.a_proof_leaves_something_out(@dealt, @pins)
    if @pins.size < cases.chain_length(@dealt.number) {
      cases.fewer_pins_are_consistent(@dealt, @pins)
    }
  }

  if verdict == :proof { @is_closed = true } else { @lose_star() }
  verdict
}

// Gives away one more record of the solution, from the end back, and one that isn't pinned if it
// can. Returns none, at no cost, if they've all been given.
pub fn Audit.nudge(edit self) -> Size? {
  claim if result is some(given) {
    @dealt.solution.has(given) and not (old @hinted).has(given) and @hinted == old @hinted + [given]
  } else {
    every at in @dealt.solution { @hinted.has(at) }
  }

  claim @pins == old @pins

  left = @dealt.solution.filter(at => not @hinted.has(at))
  at: Size = try (left.last_where(each => not @pins.has(each)) else left.last())
  @hinted.push(at)
  @lose_star()
  at
}

// Closing a case is always worth one star.
fn Audit.lose_star(edit self) {
  if @stars > 1 { @stars -= 1 }
}
