// What it means for the board's sums to be right.
part of workings

// Nothing can be ready sooner than its "at best". That holds of every timeline that explains the
// pins above the sum, whether or not those below it contradict them.
pub proof fn at_best_is_never_beaten(
  file: [Record],
  rows: [Working],
  count: Size,
  times: [Minute],
) {
  require are_worked_out(file, rows) and count < rows.size
  require timeline.explains(times, rows[..count].map(row => file[row.at]), none)
  claim every step in rows[count].steps {
    any above in 0..count {
      rows[above].at == step.from
        and (if step.ready is some(ready) { ready <= times[above] + step.start.wait })
    }
  }

  prove is_worked_out(file, rows[..count], rows[count])
  prove every above in 0..count {
    if rows[above].earliest is some(earliest) { earliest <= times[above] }
  } by {
    earliest_is_never_beaten(file, rows, count, times, above)
  }
}

proof fn earliest_is_never_beaten(
  file: [Record],
  rows: [Working],
  count: Size,
  times: [Minute],
  row: Int,
) {
  require are_worked_out(file, rows) and 0 <= row < count < rows.size
  require timeline.explains(times, rows[..count].map(each => file[each.at]), none)
  claim if rows[row].earliest is some(earliest) { earliest <= times[row] }
  decreases row

  prove every step in rows[row].steps {
    if step.ready is some(ready) { ready <= times[row] }
  } by {
    prove every above in 0..row {
      if is_step(file, rows[above], rows[row].at, step) and step.ready is some(ready) {
        ready <= times[row]
      }
    } by {
      earliest_is_never_beaten(file, rows, count, times, above)
    }
  }
}

// No pin is above one that it waits for.
pub spec fn is_in_order(file: [Record], order: [Size]) -> Bool {
  every below in 0..order.size {
    every above in 0..=below { evidence.gap(file, order[below], order[above]) == 0 }
  }
}

pub spec fn are_worked_out(file: [Record], rows: [Working]) -> Bool {
  every row in 0..rows.size {
    rows[row].at < file.size and is_worked_out(file, rows[..row], rows[row])
  }
}

// The steps are just the handbook's waits for the rows above. A written time is taken as it stands,
// and a record with none happens as soon as its slowest step allows.
pub spec fn is_worked_out(file: [Record], above: [Working], working: Working) -> Bool {
  working.at < file.size
    and every step in working.steps {
      any row in above { is_step(file, row, working.at, step) }
    }
    and every row in above {
      if evidence.gap(file, row.at, working.at) > 0 {
        any step in working.steps { is_step(file, row, working.at, step) }
      }
    }
    and if file[working.at].time is some(written) {
      working.earliest == written
    } else if working.earliest is some(earliest) {
      any step in working.steps { step.ready == earliest }
        and every step in working.steps { (step.ready else earliest) <= earliest }
    } else {
      every step in working.steps { step.ready is none }
    }
}

pub spec fn is_step(file: [Record], row: Working, at: Size, step: Step) -> Bool {
  row.at < file.size
    and at < file.size
    and step.from == row.at
    and handbook.link(file[row.at], file[at]) == step.start
    and if row.earliest is some(earliest) {
      step.ready is some(ready) and ready == earliest + step.start.wait
    } else {
      step.ready is none
    }
}
