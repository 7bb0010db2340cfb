// Chains of records, in which each has to wait for the one before it.
import ./handbook
import ./records { Record }

// `links` are positions in a file of records. `shortfall` is how many minutes too early the last
// one is, so a chain breaks the handbook if that's above 0.
pub data Chain { links: List<Size>, shortfall: Int }

pub fn Chain.is_broken(self) -> Bool { @shortfall > 0 }

pub fn Chain.middle(self) -> [Size] { @links[1..@links.size - 1] }

// Every chain that begins and ends with a record that has a time.
pub fn all_chains(file: [Record]) -> List<Chain> {
  followers = file.map(record => followers_of(record, file))
  var found = List<Chain>()
  for first, record in file {
    if record.time is some(time) { extend(file, followers, [first], time, edit found) }
  }

  found
}

data Follower { position: Size, wait: handbook.Wait }

// The link from one freezer reading to the next is left out. Whatever waits for the second also
// waits just as long for the first, and a reading in the middle of a chain would lose its time.
fn followers_of(record: Record, file: [Record]) -> List<Follower> {
  start = handbook.start_of(record) else return []
  var found = List<Follower>()
  for position, other in file {
    if handbook.needs(other, start.thing) { found.push(Follower { position, wait: start.wait }) }
  }

  found
}

// Finds the chains that begin with `links`, whose last record happened no sooner than `earliest`.
fn extend(
  file: [Record],
  followers: [List<Follower>],
  links: [Size],
  earliest: Int,
  edit found: List<Chain>,
) {
  for next in followers[links[links.size - 1]] {
    if links.has(next.position) { continue }
    longer = links + [next.position]
    due = earliest + next.wait
    if file[next.position].time is some(time) {
      found.push(Chain { links: longer, shortfall: due - time })
    }

    extend(file, followers, longer, due, edit found)
  }
}
