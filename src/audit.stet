// The player's work on one case: their pins, whether those are a proof, and the entry that they
// name.
import ./cases { Case }
import ./judge { Verdict }
import ./records { Minute, Record }

pub const max_stars = 5
pub const max_looks = 2

pub type Stars = Int where 1 <= it <= max_stars

pub type Audit {
  pub readonly dealt: Case,
  // Positions in the case's file, in the order that they were pinned.
  pub readonly pins: List<Size> = [],
  // The records of the solution that nudges have given away.
  pub readonly hinted: List<Size> = [],
  // Each set of pins that has been refused, sorted.
  pub readonly refused: List<List<Size>> = [],
  pub readonly stars: Stars = max_stars,
  pub readonly is_proved: Bool = false,
  // The suspects that have been looked up on the camera.
  pub readonly looked_up: List<Size> = [],
  // The suspect that was named as the false entry, which closes the case.
  pub readonly named: Size? = none,
}
  claim every at in @pins { at < @dealt.file.size }
  claim @pins.all_distinct(at => at)
  // Only a proof is accepted, and the entry that's then exposed is one that the player pinned.
  claim if @is_proved {
    judge.judge(cases.pick(@dealt.file, @pins)) == :proof and @pins.has(@dealt.forged)
  }
  // It takes a whole chain, and pinning everything won't do.
  claim if @is_proved {
    @pins.size >= cases.chain_length(@dealt.number)
      and any at in 0..@dealt.file.size { not @pins.has(at) }
  }
  // Only a proof leads to a closed case.
  claim if @named is some(at) { @is_proved and is_pinned_entry(@dealt, @pins, at) }
  // The camera is only for the suspects of an accepted proof, and for two at most.
  claim @looked_up.size <= 2
    and every at in @looked_up { @is_proved and is_pinned_entry(@dealt, @pins, at) }
  // No look is ever given back, and a name is final.
  claim every pub method {
    @dealt == old @dealt
      and every at in old @looked_up { @looked_up.has(at) }
      and (old @named is none or @named == old @named)
  }
  claim every pins in @refused { pins.is_sorted() }
  // No refusal is forgotten, whatever is tried after it.
  claim every pub method {
    every pins in old @refused { @refused.has(pins) }
  }
  // An accepted proof stays as it is, and only a name can cost a star after it.
  claim every pub method {
    if old @is_proved {
      @is_proved
        and @pins == old @pins
        and @hinted == old @hinted
        and (@named != old @named or @stars == old @stars)
    }
  }

pub spec fn is_pinned_entry(dealt: Case, pins: [Size], at: Size) -> Bool {
  pins.has(at) and at < dealt.file.size and dealt.file[at].ledger() == :checklist
}

// Whether one of these sets has just these pins, in any order.
pub spec fn is_among(sets: [List<Size>], pins: [Size]) -> Bool {
  any earlier in sets { is_permutation(earlier, pins) }
}

pub fn Audit.new(take dealt: Case) -> Audit {
  claim result.dealt == dealt and result.looks_left() == 2 and not result.is_proved
  claim result.stars == 5 and result.refused.is_empty()

  Audit { dealt }
}

pub fn Audit.is_closed(self) -> Bool { @named is not none }

pub fn Audit.is_named_rightly(self) -> Bool { @named == @dealt.forged }

// Whether this is a checklist entry in an accepted proof.
pub fn Audit.is_suspect(self, at: Size) -> Bool {
  @is_proved and @pins.has(at) and @dealt.file[at].ledger() == :checklist
}

pub fn Audit.suspects(self) -> List<Size> {
  claim every at: Size {
    result.has(at) == (@is_proved and is_pinned_entry(@dealt, @pins, at))
  }

  @pins.filter(at => @is_suspect(at))
}

// Pins that were accepted as a proof stay as they are.
pub fn Audit.toggle_pin(edit self, at: Size) {
  require at < @dealt.file.size
  claim every other: Size {
    @pins.has(other) == ((old @pins).has(other) != (other == at and not @is_proved))
  }

  if @is_proved { return }
  if @pins.has(at) { @pins.retain(pin => pin != at) } else { @pins.push(at) }
}

pub fn Audit.unpin_all(edit self) {
  if not @is_proved { @pins.clear() }
}

pub fn Audit.accuse(edit self) -> Verdict {
  claim result == judge.judge(cases.pick(@dealt.file, @pins)) and @is_proved == (result == :proof)
  claim @pins == old @pins and @dealt == old @dealt

  // A proof costs nothing, and closes the case at once if the false entry is its only suspect.
  claim if result == :proof and old @named is none {
    @stars == old @stars
      and if @suspects().size == 1 { @named == @dealt.forged } else { @named is none }
  }

  // A refusal costs a star, though never the last, unless these pins were refused before.
  claim if result != :proof {
    @stars == if is_among(old @refused, @pins) { old @stars } else { max(old @stars - 1, 1) }
  }

  claim if result != :proof { is_among(@refused, @pins) }
  claim every pins in @refused {
    (old @refused).has(pins) or (result != :proof and is_permutation(pins, @pins))
  }

  verdict = judge.judge(cases.pick(@dealt.file, @pins))
  prove if not @pins.has(@dealt.forged) { verdict == :consistent } by {
    cases.untouched_pins_are_consistent(@dealt, @pins)
  }

  proof {
    cases.a_proof_leaves_something_out(@dealt, @pins)
    if @pins.size < cases.chain_length(@dealt.number) {
      cases.fewer_pins_are_consistent(@dealt, @pins)
    }
  }

  if verdict == :proof { @is_proved = true } else { @charge_for_refusal() }
  if @suspects() is [only] { @name(only) }
  verdict
}

// The same pins are paid for once, in whatever order they were pinned.
fn Audit.charge_for_refusal(edit self) {
  pins = @pins.sorted()
  if @refused.has(pins) { return }
  @refused.push(pins)
  @lose_star()
}

pub fn Audit.looks_left(self) -> Int { max_looks - @looked_up.size }

// Looks a suspect up on the camera. Returns false if that would take a look, and none is left.
pub fn Audit.look_up(edit self, suspect: Size) -> Bool {
  proved require @is_suspect(suspect)
  claim result == ((old @looked_up).has(suspect) or (old @looked_up).size < 2)
  claim if result and not (old @looked_up).has(suspect) {
    self == Audit { ..old self, looked_up: old @looked_up + [suspect] }
  } else {
    self == old self
  }

  if @looked_up.has(suspect) { return true }
  if @looks_left() == 0 { return false }
  @looked_up.push(suspect)
  true
}

// When the job was really done, if the player has looked it up.
pub fn Audit.camera_time(self, at: Size) -> Minute? {
  claim (result is not none) == @looked_up.has(at)

  // It never lies. It agrees with every true record, and with what the false one should have said.
  claim if result is some(time) {
    honest = if at == @dealt.forged { @dealt.truth } else { @dealt.file[at] }
    time == @dealt.true_times[at] and (honest.time is none or honest.time == time)
  }

  if @looked_up.has(at) { @dealt.true_times[at] } else { none }
}

// The file, with the camera's times standing in for the written ones.
pub fn Audit.file_on_camera(self) -> List<Record> {
  claim result.size == @dealt.file.size and every at, record in @dealt.file {
    result[at]
      == if @looked_up.has(at) { Record { ..record, time: @dealt.true_times[at] } } else { record }
  }

  var file = copy @dealt.file
  for at in @looked_up { file[at].time = @camera_time(at) }
  file
}

// Closes the case, whether or not the name is right. Only the first name counts.
pub fn Audit.name(edit self, suspect: Size) {
  proved require @is_suspect(suspect)
  claim @is_closed()
  claim if old @named is none {
    @named == suspect
      and @stars == if suspect == @dealt.forged { old @stars } else { max(old @stars - 1, 1) }
  }

  if @is_closed() { return }
  @named = suspect
  if suspect != @dealt.forged { @lose_star() }
}

// Gives away one more record of the solution, from the end back, and one that isn't pinned if it
// can. Returns none, at no cost, if they've all been given or the proof is accepted.
pub fn Audit.nudge(edit self) -> Size? {
  claim if result is some(given) {
    @dealt.solution.has(given) and not (old @hinted).has(given) and @hinted == old @hinted + [given]
  } else {
    @is_proved or every at in @dealt.solution { @hinted.has(at) }
  }

  claim @pins == old @pins
  claim if @is_proved { result is none and self == old self }

  if @is_proved { return none }
  left = @dealt.solution.filter(at => not @hinted.has(at))
  at: Size = try (left.last_where(each => not @pins.has(each)) else left.last())
  @hinted.push(at)
  @lose_star()
  at
}

// Closing a case is always worth one star.
fn Audit.lose_star(edit self) {
  if @stars > 1 { @stars -= 1 }
}
