// Deals a case: an honest morning with one checklist entry falsified.
import random { Rng }
import ./chains { Chain }
import ./draft { Draft, tell_lie }
import ./evidence
import ./forgery { Lie }
import ./handbook
import ./judge
import ./morning
import ./records { Minute, Record, Thing }
import ./shortcuts
import ./timeline

pub const last_case = 6

pub type CaseNumber = Int where 1 <= it <= last_case

pub type Case {
  pub readonly number: CaseNumber,
  // All that the player can see, in the order that it's listed.
  pub readonly file: List<Record>,
  // When each record's event really happened.
  pub readonly true_times: List<Minute>,
  pub readonly forged: Size,
  pub readonly lie: Lie,
  // What the forged entry should have said. It has no time if the entry has none.
  pub readonly truth: Record,
  // One of the shortest proofs.
  pub readonly solution: List<Size>,
  // Something that links two records of the solution, for the player to start from.
  pub readonly tip: Thing,
}
  // The untouched records agree with one another.
  claim timeline.explains(@true_times, @file, @forged)
  // The false record is a checklist entry, and differs from the truth in one detail.
  claim @forged < @file.size
    and @file[@forged].ledger() == :checklist
    and forgery.is_told(@lie, @truth, @file[@forged])
  // With the truth in its place, all the records agree.
  claim timeline.explains(@true_times, @file.with_item_at(@forged, @truth), none)
  // The case can be solved.
  claim @solution.all(at => at < @file.size) and judge.judge(pick(@file, @solution)) == :proof
  // The solution has the length that's promised, and no shorter chain breaks the handbook.
  claim @solution.size == @number + 1 and evidence.breaks_no_sooner(@file, @solution.size)
  // No records wait on each other in a circle, which would be a shortcut too.
  claim evidence.ends_within_the_day(@file)
  // Some record has nothing to do with the lie.
  claim any at in 0..@file.size { not evidence.is_relevant(@file, at) }

pub fn pick(file: [Record], positions: [Size]) -> List<Record> { positions.map(at => file[at]) }

// An honest record is never blamed alone: pins that leave out the false entry are no contradiction.
pub proof fn untouched_pins_are_consistent(dealt: Case, pins: [Size]) {
  require every at in pins { at < dealt.file.size and at != dealt.forged }
  claim judge.judge(pick(dealt.file, pins)) == :consistent

  spec times = pins.map(at => dealt.true_times[at])
  spec pinned = pick(dealt.file, pins)
  judge.true_pins_are_consistent(pinned, times)
}

// There's no shortcut: the judge finds nothing wrong with fewer pins than the case promises.
pub proof fn fewer_pins_are_consistent(dealt: Case, pins: [Size]) {
  require every at in pins { at < dealt.file.size }
  require pins.size < chain_length(dealt.number)
  claim judge.judge(pick(dealt.file, pins)) == :consistent

  spec pinned = pick(dealt.file, pins)
  evidence.pins_inherit(dealt.file, pins, pinned, dealt.solution.size)
  judge.a_contradiction_takes_a_whole_chain(pinned, dealt.solution.size)
}

// Every proof of a later case is longer than an earlier case's solution.
pub proof fn later_cases_need_more_pins(earlier: Case, later: Case, pins: [Size]) {
  require earlier.number < later.number and every at in pins { at < later.file.size }
  claim if judge.judge(pick(later.file, pins)) == :proof { pins.size > earlier.solution.size }

  if pins.size < chain_length(later.number) { fewer_pins_are_consistent(later, pins) }
}

// Pinning everything is no proof, in whatever order it's pinned.
pub proof fn a_proof_leaves_something_out(dealt: Case, pins: [Size]) {
  require every at in pins { at < dealt.file.size }
  claim if judge.judge(pick(dealt.file, pins)) == :proof {
    any at in 0..dealt.file.size { not pins.has(at) }
  }

  spec pinned = pick(dealt.file, pins)
  judge.relevant_pins_are_accepted(pinned)
  prove every pin in 0..pins.size {
    if evidence.is_relevant(pinned, pin) { evidence.is_relevant(dealt.file, pins[pin]) }
  } by {
    evidence.relevance_carries_over(dealt.file, pins, pinned, pin)
  }
}

// `decoys` is how many innocent chains are as short of times as the guilty one.
data Difficulty { staff: morning.StaffCount, foods: morning.FoodCount, decoys: Size }

table difficulty(number: CaseNumber) -> Difficulty {
  1    => Difficulty { staff: 4, foods: 1, decoys: 0 }
  2    => Difficulty { staff: 5, foods: 1, decoys: 2 }
  3    => Difficulty { staff: 6, foods: 2, decoys: 3 }
  4    => Difficulty { staff: 6, foods: 2, decoys: 3 }
  5    => Difficulty { staff: 7, foods: 3, decoys: 3 }
  else => Difficulty { staff: 8, foods: 3, decoys: 3 }
}

// How many records the shortest proof has.
pub fn chain_length(number: CaseNumber) -> Size { number + 1 }

// The solution doesn't hang on a minute or two, which would feel like a quibble.
const least_shortfall = 3

const tries_per_morning = 30

// The same seed and number always give the same case.
pub fn deal(seed: u32, number: CaseNumber) -> Case {
  claim result.number == number

  var rng = random.stream(seed, number)
  level = difficulty(number)
  loop {
    var log = morning.simulate_morning(edit rng, level.staff, level.foods)
    rng.shuffle(edit log)  // The order in which it was made up would be a clue.
    lie = Lie.all[rng.below(Lie.all.size)]
    for _ in 0..tries_per_morning {
      if try_lie(edit rng, log, lie, number) is some(dealt) { return dealt }
    }
  }
}

// Tells the lie in a random entry, and returns the case if its shortest proof has the right length.
fn try_lie(edit rng: Rng, log: [Record], lie: Lie, number: CaseNumber) -> Case? {
  claim if result is some(dealt) { dealt.number == number }

  var draft = try tell_lie(edit rng, log, lie)
  (guilty, decoys) = try choose_chains(edit rng, draft.file, number)
  draft.hide_times(guilty, decoys)

  // Sorting comes last, so that a record's place in the list gives away no time that's hidden.
  solution = draft.sort(guilty.links)

  // A lie often breaks a shorter chain too. Nothing above tries to prevent that, so it's only bad
  // luck, and the next try may do better.
  if not shortcuts.has_none(draft.file, chain_length(number)) { return none }

  tip = tip_for(edit rng, draft.file, solution)
  checked_case(draft, number, solution, tip)
}

// Picks a broken chain of the case's length to be its solution, and some unbroken ones as decoys.
fn choose_chains(edit rng: Rng, file: [Record], number: CaseNumber) -> (Chain, List<Chain>)? {
  candidates = chains.all_chains(file).filter(chain => chain.links.size == chain_length(number))
  guilty = try rng.choice(candidates.filter(chain => chain.shortfall >= least_shortfall))
  decoys = rng.sample(candidates.filter(chain => not chain.is_broken()), difficulty(number).decoys)
  (guilty, decoys)
}

// Unlike a shortcut, each of these faults is ruled out by the way that a draft is made. So one that
// turns up is a bug, which trying again would hide.
fn checked_case(draft: Draft, number: CaseNumber, take solution: List<Size>, tip: Thing) -> Case {
  proved require solution.size == chain_length(number)
  proved require evidence.breaks_no_sooner(draft.file, solution.size)
  claim result.number == number

  Draft { file, true_times, forged, lie, truth } = draft
  var corrected = copy file
  corrected[forged] = truth
  if not timeline.fits(true_times, corrected) { panic("the honest records disagree") }
  if not judge.fit_in_a_day(file) { panic("the waits run past midnight") }
  if judge.judge(file) == :proof { panic("every record is relevant") }
  proof judge.relevant_pins_are_accepted(file)
  if judge.judge(pick(file, solution)) != :proof { panic("the solution isn't a proof") }

  // So a lie about a time can't have been rubbed out, since no contradiction would be left.
  prove truth != file[forged] by {
    if truth == file[forged] {
      judge.true_pins_are_consistent(pick(file, solution), solution.map(at => true_times[at]))
    }
  }

  Case { number, file, true_times, forged, lie, truth, solution, tip }
}

// A person signs too many records to be much of a tip, so a thing is better if there's one.
fn tip_for(edit rng: Rng, file: [Record], solution: [Size]) -> Thing {
  all_but_last = solution[..solution.size - 1]
  linking = all_but_last.filter_map(at => handbook.start_of(file[at])?.thing)
  rng.choice(linking.filter(thing => thing is not :person(_))) else linking[0]
}
