// What it means for records to be true. A timeline gives each record a minute of the day.
import ./handbook
import ./records { Minute, Record }

// Whether the timeline keeps to every written time and every rule of the handbook. The record at
// `ignored`, if there is one, is left out.
pub fn fits(timeline: [Minute], file: [Record], ignored: Size?) -> Bool {
  if timeline.size != file.size { return false }

  for later, record in file {
    if later == ignored { continue }
    if record.time is some(written) and timeline[later] != written { return false }
    for earlier, other in file {
      if earlier == ignored { continue }
      if handbook.wait(other, record) is some(wait) and timeline[earlier] + wait > timeline[later] {
        return false
      }
    }
  }

  true
}
