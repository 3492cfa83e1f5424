// Keeps the books on disk, as the list of all their events.
import bytes
import error
import server/wal
import ./books { Books, Event }
import ./days { Name }
import ./timesheet

pub unique type Journal { log: wal.BlockingLog }

// Opens the journal for the one process that may write it. There are no books if it's new.
pub fn open(folder: Path) -> (Journal, Books?) {
  var found: Books? = none
  log = wal.open_blocking("{folder}/journal", "events", saved => replay(edit found, saved))
  (Journal { log }, found)
}

// Reads the books, even while a worker is writing them.
pub fn read(folder: Path) -> Books {
  var found: Books? = none
  wal.read("{folder}/journal", "events", saved => replay(edit found, saved))
  found else fail error.other("the journal is empty")
}

// Saves all of the books' new events or none, and returns them. After a failure the books are ahead
// of the disk, so the worker has to stop.
pub fn Journal.save(edit self, edit current: Books) -> List<Event> {
  claim if succeeds { result == old current.unsaved and current.unsaved.is_empty() }
  claim if succeeds and not result.is_empty() {
    any wal.BlockingLog.append(_, saved) returned _ { saved == bytes.encode(result) }
  }

  events = current.take_unsaved()
  if not events.is_empty() { @log.append(bytes.encode(events)) }
  events
}

fn replay(edit found: Books?, saved: [u8]) -> Bool {
  var events = bytes.try_decode<List<Event>>(saved) else return false
  if found is none {
    some(:configured(terms)) = events.first() else return false
    var first = Books.new(terms)
    _ = first.take_unsaved()
    found = first
  }

  edit current = found else panic("the books were just made")
  for edit event in events {
    respell_names(edit event)
    current.replay(event) catch _ { return false }
  }

  true
}

// An older worker saved names with their no-break spaces and invisible characters. Left so, they'd
// match no new row, and their school could neither correct nor withdraw them.
fn respell_names(edit event: Event) {
  if edit event is :recorded(record) {
    respell(edit record.school)
    if edit record.morning is some(class) { respell(edit class) }
    if edit record.afternoon is some(class) { respell(edit class) }
  } else if edit event is :decided(decision) {
    respell(edit decision.school)
    for edit school in decision.claimants { respell(edit school) }
  }
}

fn respell(edit name: Name) {
  if name.is_ascii() or timesheet.as_seen(name) == name { return }

  // A decision that was written by hand may list a claimant that's all spaces.
  if Name.of(timesheet.normalize(name)) is some(plain) { name = plain }
}
