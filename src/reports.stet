// What the clerk sees of the books.
import ./books { Books }
import ./days { Half }
import ./district { Dollars }
import ./pay { Line }

fn section(title: Str, lines: [Text]) -> Text {
  if lines.is_empty() { return "{title}: none\n" }
  "{title}:\n{lines.map(line => "  {line}\n").join("")}"
}

fn total(lines: [Line]) -> Dollars { Dollars.units(lines.sum(line => line.cents)) }

// Lists everything that's waiting for someone.
pub fn status(current: Books) -> Text {
  var conflicts = List<Text>(), days_off = List<Text>(), behind = List<Text>()
  for teacher, account in current.accounts {
    for date, day in account.days {
      if day.is_claimed() and not current.district.calendar.is_school_day(date) {
        days_off.push("{teacher} {date}")
        continue
      }

      for half in Half.all {
        if not day.waits_for_clerk(half) { continue }
        rivals = day.claims(half).map(class => "{class.school} ({class.name})").sorted()
        conflicts.push("{teacher} {date} {half}: {rivals.join(", ")}")
      }
    }

    if not current.is_up_to_date(teacher) {
      behind.push("{teacher} {total(current.owed(teacher))}")
    }
  }

  section("Conflicts for the clerk", conflicts.sorted())
    + section("Unpaid, since there was no school", days_off.sorted())
    + section("Not yet confirmed by payroll", behind.sorted())
    + section("Closed periods", current.closed.map(name => "{name}"))
}

// Lists a teacher's posted lines beside what their records earn, or returns none if they have none.
pub fn statement(current: Books, teacher: Str) -> Text? {
  account = try current.accounts.get(teacher)
  postings = account.ledger.posted.map(posting => {
    amount = Dollars.units(posting.line.cents).text().pad_start(10)
    "{posting.line.date} {amount}  {posting.period}  {current.adjustment_id(teacher, posting.adjustment)}"
  })

  section("Posted lines", postings)
    + "Posted: {total(account.ledger.posted_lines())}\n"
    + "Not yet confirmed: {total(current.owed(teacher))}\n"
    + "Earned: {total(pay.earnings(account.days, current.district))}\n"
}
