// What the schools say about one teacher's day, and whose claim to each half of it stands.
import json { Json }
import time { Date }
import ./district { Code }

// A school or a class.
pub type Name = Text where not it.is_empty()
pub type Half = morning | afternoon

// One school's report of the class that a teacher covered in each half of a day. A higher revision
// replaces it, and one with no class withdraws it.
pub data Record {
  school: Name,
  teacher: Code,
  date: Date,
  revision: Int,
  morning: Name?,
  afternoon: Name?,
}

pub data Class { school: Name, name: Name }

// The clerk has given this half day to `school`, knowing of the claims by `claimants`.
pub data Decision { teacher: Code, date: Date, half: Half, school: Name, claimants: List<Name> }
pub Decision is Json { is_saved = true }

// How a record compares with the one that its school sent before.
pub type Arrival = newer | repeated | outdated | contradictory

pub type Day {
  pub readonly records: Map<Name, Record> = Map(),  // the latest from each school
  pub readonly decisions: Map<Half, Decision> = Map(),
}
  claim every school, record in @records { record.school == school }
  claim every half, decision in @decisions { decision.half == half }

pub fn Day.new() -> Day { Day {} }

pub spec fn Day.is_about(self, teacher: Code, date: Date) -> Bool {
  (every _, record in @records { record.teacher == teacher and record.date == date })
    and every _, decision in @decisions { decision.teacher == teacher and decision.date == date }
}

pub fn Record.class(self, half: Half) -> Class? {
  spec taught = if half is :morning { @morning } else { @afternoon }
  claim result?.name == taught
  claim if result is some(class) { class.school == @school }

  name = try match half {
    :morning => @morning
    :afternoon => @afternoon
  }

  Class { school: @school, name }
}

pub fn Day.arrival(self, record: Record) -> Arrival {
  had = @records.get(record.school) else return :newer
  if had.revision < record.revision { return :newer }
  if had.revision > record.revision { return :outdated }
  if had == record { :repeated } else { :contradictory }
}

pub fn Day.add(edit self, record: Record) -> Arrival {
  // Only a higher revision replaces what a school has said, and it always does.
  claim (result is :newer)
    == not ((old @records).get(record.school) is some(had) and had.revision >= record.revision)
  claim if result is :newer {
    @records.get(record.school) == record
  } else {
    identical(self, old self)
  }

  claim every other: Name {
    other == record.school or @records.get(other) == (old @records).get(other)
  }

  claim identical(@decisions, old @decisions)

  arrival = @arrival(record)
  if arrival is :newer { @records[record.school] = record }
  arrival
}

pub fn Day.decide(edit self, decision: Decision) {
  claim identical(@records, old @records)
  claim every half: Half {
    @decisions.get(half)
      == if half == decision.half { decision } else { (old @decisions).get(half) }
  }

  @decisions[decision.half] = decision
}

// Whether the school's latest record has a class in this half.
pub spec fn Day.is_claimed_by(self, school: Name, half: Half) -> Bool {
  @records.get(school) is some(record) and record.class(half) is not none
}

pub spec fn Day.is_contested(self, half: Half) -> Bool {
  any one, _ in @records {
    any other, _ in @records {
      one != other and @is_claimed_by(one, half) and @is_claimed_by(other, half)
    }
  }
}

// Whether the decision is for a school that claims its half day, and knew of all that do.
pub spec fn Day.is_settled_by(self, decision: Decision) -> Bool {
  @is_claimed_by(decision.school, decision.half) and every school, _ in @records {
    if @is_claimed_by(school, decision.half) { decision.claimants.has(school) }
  }
}

// A claim stands if it has no rival, or if the clerk has settled the half day in its favor.
pub spec fn Day.claim_stands(self, school: Name, half: Half) -> Bool {
  if not @is_contested(half) { return @is_claimed_by(school, half) }
  @decisions.get(half) is some(decision) and decision.school == school and @is_settled_by(decision)
}

pub fn Day.claims(self, half: Half) -> List<Class> {
  claim every class in result {
    any _, record in @records { record.class(half) == class }
  }

  claim every _, record in @records {
    if record.class(half) is some(class) { result.has(class) }
  }

  claim result.all_distinct(class => class.school)
  claim (result.size > 1) == @is_contested(half)

  rivals = @records.values().filter_map(record => record.class(half))
  prove every class in rivals { @is_claimed_by(class.school, half) }
  prove if rivals.size > 1 {
    rivals[0].school != rivals[1].school
      and @is_claimed_by(rivals[0].school, half)
      and @is_claimed_by(rivals[1].school, half)
  }

  rivals
}

// Returns the one class that the teacher is paid for in this half, if there is one.
pub fn Day.paid_class(self, half: Half) -> Class? {
  claim if result is some(class) { @claims(half).has(class) }
  claim if @claims(half).size == 1 { result == @claims(half)[0] }

  // A contested claim is paid only on the word of a clerk who knew of every rival.
  claim if @claims(half).size > 1 and result is some(class) {
    @decisions.get(half) is some(decision)
      and decision.school == class.school
      and @claims(half).all(rival => decision.claimants.has(rival.school))
  }

  // A claim that stands is always paid, and no other is.
  claim every school, record in @records {
    if @claim_stands(school, half) { result is not none and result == record.class(half) }
  }

  claim if result is some(class) { @claim_stands(class.school, half) }

  rivals = @claims(half)
  if rivals.size == 1 { return rivals[0] }
  decision = try @decisions.get(half)
  if rivals.any(rival => not decision.claimants.has(rival.school)) { return none }
  rivals.first_where(rival => rival.school == decision.school)
}

pub fn Day.waits_for_clerk(self, half: Half) -> Bool {
  claim result
    == (@is_contested(half)
      and not (@decisions.get(half) is some(decision) and @is_settled_by(decision)))

  @claims(half).size > 1 and @paid_class(half) is none
}

pub fn Day.is_claimed(self) -> Bool {
  claim result
    == any _, record in @records { record.morning is not none or record.afternoon is not none }

  Half.all.any(half => not @claims(half).is_empty())
}

// A day's pay doesn't depend on the order in which its records and decisions were stored.
pub proof fn pays_alike(one: Day, other: Day, half: Half) {
  require every school: Name { one.records.get(school) == other.records.get(school) }
  require one.decisions.get(half) == other.decisions.get(half)
  claim one.paid_class(half) == other.paid_class(half)

  prove every school: Name {
    one.is_claimed_by(school, half) == other.is_claimed_by(school, half)
  }

  prove one.is_contested(half) == other.is_contested(half)
  prove every school: Name {
    one.claim_stands(school, half) == other.claim_stands(school, half)
  }
}
