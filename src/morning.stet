// Makes up an honest morning at a branch, in which every record gives its true time.
import random { Rng }
import ./handbook
import ./records { Celsius, Event, Food, Label, Minute, Person, Record, Thing }

pub type StaffCount = Int where 4 <= it <= 8
pub type FoodCount = Int where 1 <= it <= 3

const first_arrival = 5 * 60
const first_sale = 6 * 60 + 30
const reading_interval = 20
const coldest: Celsius = -21

// A branch has two of each freezer, till and appliance, so only a record can say which was used.
const units: [Label; 2] = [1, 2]

type Kitchen {
  rng: Rng,
  log: List<Record> = [],
  staff: List<Person> = [],
  without_badges: List<Person> = [],
  // Each crate, bin, tray and batch gets a different one of these, in no order.
  spare_labels: List<Label>,
}

// Returns the records in the order that they were made up, so each follows all that it needs.
pub fn simulate_morning(
  edit rng: Rng,
  staff_count: StaffCount,
  food_count: FoodCount,
) -> List<Record> {
  var labels = List.filled_by(90, i => Label(i + 10))
  rng.shuffle(edit labels)
  staff = rng.sample(Person.all, staff_count)
  var kitchen = Kitchen { rng, spare_labels: labels }

  kitchen.admit_staff(staff)
  for freezer in units { kitchen.cool_freezer(freezer) }
  for till in units { kitchen.do_job(:floated(till), first_sale - 15) }
  for food in Food.all[..food_count] { kitchen.prepare(food) }

  rng = kitchen.rng
  kitchen.log
}

// Every third person has forgotten their badge.
fn Kitchen.admit_staff(edit self, staff: [Person]) {
  var time = first_arrival + @rng.below(10)
  for at, person in staff {
    if at % 3 == 2 {
      @log_soon(Record { event: :let_in(person), signer: staff[at - 1] }, first_arrival)
      @without_badges.push(person)
    } else {
      @log.push(Record { event: :badged_in(person), time: Minute(time) })
      time += @rng.between(40, 140) / staff.size
    }

    @staff.push(person)
  }
}

// The freezers are still warm from the night's defrost.
fn Kitchen.cool_freezer(edit self, freezer: Label) {
  start = first_arrival - 10 + @rng.below(15)
  var degrees = @rng.between(-9, -3)
  for reading in 0..3 {
    time = Minute(start + reading * reading_interval)
    @log.push(Record { event: :measured(freezer, Celsius(degrees)), time })
    degrees = max(degrees - @rng.between(8, 10), coldest)
  }

  @do_job(:passed(freezer), start)
}

// Each food goes through the kitchen on two lines, an early one and a later one.
fn Kitchen.prepare(edit self, food: Food) {
  var appliances = units
  @rng.shuffle(edit appliances)
  for line, appliance in appliances {
    (crate, bin) = (@new_label(), @new_label())
    start = @take_delivery(:delivered(food, crate), line)
    @do_job(:stowed(food, crate, @any_unit(), bin), start)
    @do_job(:switched_on(food, appliance), start + @rng.below(20))
    for _ in 0..@rng.between(1, 2) { @cook(food, bin, appliance) }
  }
}

// Returns when the crate came. Someone who's let in at the back door often finds the van waiting
// there, which makes for the longest chains.
fn Kitchen.take_delivery(edit self, delivery: Event, line: Size) -> Minute {
  if @without_badges.get(line) is some(signer) and @rng.chance(0.5) {
    @log_soon(Record { event: delivery, signer }, first_arrival)
  } else {
    @do_job(delivery, first_arrival + 20 + line * 30 + @rng.below(20))
  }

  true_time(@log[@log.size - 1])
}

fn Kitchen.cook(edit self, food: Food, bin: Label, appliance: Label) {
  (tray, batch) = (@new_label(), @new_label())
  @do_job(:thawed(food, bin, tray), first_arrival)
  @do_job(:cooked(food, tray, appliance, batch), first_arrival)
  if @rng.chance(0.5) { @do_job(:tasted(food, batch), first_arrival) }
  for _ in 0..@rng.between(1, 2) { @do_job(:sold(food, batch, @any_unit()), first_sale) }
}

// Gives the job to someone who's in by the time that it can be done. The latest to come in is the
// likeliest, since the others are busy. If nobody's in, it waits for the first.
fn Kitchen.do_job(edit self, event: Event, not_before: Int) {
  due = max(@ready_at(Record { event }), not_before)
  present = @staff.filter(person => @ready_at(Record { event, signer: person }) <= due)
  signer = if @rng.chance(0.4) { present.last() } else { @rng.choice(present) }
  @log_soon(Record { event, signer: signer else @staff[0] }, not_before)
}

// Logs the record a little after the handbook first allows it, at a minute when its signer is free.
fn Kitchen.log_soon(edit self, record: Record, not_before: Int) {
  var time = Minute(max(@ready_at(record), not_before) + @rng.below(5))
  while @log.any(other => other.signer == record.signer and other.time == time) { time += 1 }
  @log.push(Record { ..record, time })
}

// The first minute by which all that this record needs is ready.
fn Kitchen.ready_at(self, record: Record) -> Int {
  var ready = 0
  for earlier in @log {
    if handbook.wait(earlier, record) is some(wait) {
      ready = max(ready, true_time(earlier) + wait)
    }
  }

  ready
}

fn Kitchen.new_label(edit self) -> Label {
  @spare_labels.pop() else panic("there are enough labels")
}

fn Kitchen.any_unit(edit self) -> Label { units[@rng.below(units.size)] }

pub fn true_time(record: Record) -> Minute { record.time else panic("an honest record has a time") }
