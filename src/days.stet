// What the schools say about one teacher's day, and whose claim to each half of it stands.
import json { Json }
import time { Date }
import ./district { Code }

// A school or a class.
pub type Name = Text where not it.is_empty()
pub type Half = morning | afternoon

// One school's report of the class that a teacher covered in each half of a day. A higher revision
// replaces it, and one with no class withdraws it.
pub data Record {
  school: Name,
  teacher: Code,
  date: Date,
  revision: Int,
  morning: Name?,
  afternoon: Name?,
}

pub data Class { school: Name, name: Name }

// The clerk has given this half day to `school`, knowing of the claims by `claimants`.
pub data Decision { teacher: Code, date: Date, half: Half, school: Name, claimants: List<Name> }
pub Decision is Json { is_saved = true }

// How a record compares with the one that its school sent before.
pub type Arrival = newer | repeated | outdated | contradictory

pub type Day {
  pub readonly records: Map<Name, Record> = Map(),  // the latest from each school
  pub readonly decisions: Map<Half, Decision> = Map(),
}

pub fn Day.new() -> Day { Day {} }

pub fn Record.class(self, half: Half) -> Class? {
  name = try match half {
    :morning => @morning
    :afternoon => @afternoon
  }

  Class { school: @school, name }
}

pub fn Day.arrival(self, record: Record) -> Arrival {
  had = @records.get(record.school) else return :newer
  if had.revision < record.revision { return :newer }
  if had.revision > record.revision { return :outdated }
  if had == record { :repeated } else { :contradictory }
}

pub fn Day.add(edit self, record: Record) -> Arrival {
  // Only a higher revision replaces what a school has said, and it always does.
  claim (result is :newer)
    == not ((old @records).get(record.school) is some(had) and had.revision >= record.revision)
  claim if result is :newer {
    @records.get(record.school) == record
  } else {
    identical(self, old self)
  }

  claim every other: Name {
    other == record.school or @records.get(other) == (old @records).get(other)
  }

  arrival = @arrival(record)
  if arrival is :newer { @records[record.school] = record }
  arrival
}

pub fn Day.decide(edit self, decision: Decision) { @decisions[decision.half] = decision }

pub fn Day.claims(self, half: Half) -> List<Class> {
  claim every class in result {
    any _, record in @records { record.class(half) == class }
  }

  claim every _, record in @records {
    if record.class(half) is some(class) { result.has(class) }
  }

  @records.values().filter_map(record => record.class(half))
}

// Returns the one class that the teacher is paid for in this half, if there is one.
pub fn Day.paid_class(self, half: Half) -> Class? {
  claim if result is some(class) { @claims(half).has(class) }
  claim if @claims(half).size == 1 { result == @claims(half)[0] }

  // A contested claim is paid only on the word of a clerk who knew of every rival.
  claim if @claims(half).size > 1 and result is some(class) {
    @decisions.get(half) is some(decision)
      and decision.school == class.school
      and @claims(half).all(rival => decision.claimants.has(rival.school))
  }

  rivals = @claims(half)
  if rivals.size == 1 { return rivals[0] }
  decision = try @decisions.get(half)
  if rivals.any(rival => not decision.claimants.has(rival.school)) { return none }
  rivals.first_where(rival => rival.school == decision.school)
}

pub fn Day.waits_for_clerk(self, half: Half) -> Bool {
  @claims(half).size > 1 and @paid_class(half) is none
}

pub fn Day.is_claimed(self) -> Bool { Half.all.any(half => not @claims(half).is_empty()) }
