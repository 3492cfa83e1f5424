# Notes

## Open questions
SPEC.md leaves these open. Each has the answer that the program follows today.

1. **Is the earlier of two conflicting claims still paid while the clerk decides?** No. Both wait,
   so the order in which timesheets arrive never matters. Until the decision, that half day earns
   nothing and counts toward no run, and pay that was already posted for it (or for a run that
   depended on it) is taken back. The decision restores it.
2. **Does half a day keep a run going?** Yes. A school day counts toward a class's run if the
   teacher covered that class for either half, so a mornings-only class can earn the higher rate.
3. **Is work on a holiday or a weekend paid?** No. The record is kept and shown to the clerk, and
   it's paid if the calendar later makes that date a school day.
4. **Which period gets a change that arrived before the cutoff, if payroll stalls until after it?**
   The next one, because the closed one can't be rewritten.
5. **What does the payroll service offer?** The contract in README.md is assumed. Above all, it
   keeps at most one adjustment for each id.
6. **What if a school sends two different rows with the same revision?** The first stands, and the
   second is rejected if that revision is still the latest. So here the order does matter, despite
   rule 5, until the school sends a higher revision. Files that are waiting together are read in
   order of name, not of arrival.
7. **Will every school upload under a temporary name?** It's assumed. If one doesn't, and its upload
   pauses for over a second, the file is taken as it is. Rows that come after that land in done/
   unread and perhaps unreported, despite rule 6, and a row that's cut in its last cell is paid as
   cut. A longer wait would make that rarer. A closing row or a row count would rule it out.
8. **How should a district recover from an out-of-date journal?** There's no way yet. Nothing warns
   that it's out of date until payroll holds other amounts under a teacher's next id, and then that
   teacher's pay stops for good. Recovery needs a way to ask payroll what it holds.
9. **Should a doubtful district.json be refused?** It's obeyed within a second. A cutoff that's
   mistyped into the past closes its period for good, so pay moves to a later one or waits. A holiday
   that's mistyped into another year is ignored, so the real one breaks runs.
10. **Is there a list of schools and classes?** No, so any name is taken without a warning. "4B" and
    "4 B" are two classes, which breaks a run, and "N/A" is paid as a class. A correction under a
    misspelled school corrects nothing.
11. **Can a school's file be hostile or written by hand?** Neither is allowed for. A file under the
    size limit that's all commas or bad rows can take over 8 GB, and stop a worker with less until
    it's moved out of working/. In an extra column, a bare `"` as a ditto mark on two rows joins them
    into one, as CSV says, so the second is lost unreported.

## Rules that must always hold
1. My posted lines add up, to the cent, to what my processed records earn, as soon as payroll has
   caught up. No stall, retry or crash pays me twice or leaves me short.
2. If I cover one class for enough school days in a row, the whole run earns the higher rate. A
   holiday or a weekend never breaks my run.
3. Two schools' claims for the same half day are never both paid.
4. A closed period is never rewritten. Later changes go into the next open one.
5. A record that we send late, twice or after its own correction gives the same pay as if we had
   sent it once and in order.
6. No timesheet is lost. Each row is either processed or reported with a reason.

## Other rules
- A class is a name at one school. School and class names need a letter or a digit. They ignore
  case, extra spaces and invisible characters, and a no-break space is a space. So it is for names
  that an older worker saved, and if two of its rows then have one revision, the first stands.
- Teacher ids go to payroll in capitals.
- Two teachers who cover the same class at the same time are both paid.
- A half day earns half of its daily rate, and the morning gets an odd cent.
- A row dated outside the school year is rejected. One dated later in the year is processed at once.
- A bad cell rejects only its row. Broken CSV, a missing column or a size over 256 MB rejects the
  whole file.
- A file is taken once it has stayed the same for a second. Links and folders in the inbox are ignored.
- A decision stands until the clerk changes it. It's set aside while its winner has withdrawn or a
  school that it didn't know of claims that half day, and applies again afterward. If only one claim
  is left, that one is paid.
- A line goes to the first open period whose `last_day` isn't before the work. A period closes at the
  very moment of its cutoff. If none is open, the teacher's pay waits until one is added.
- A cutoff can be put off only if the worker reads the edit before that cutoff comes. A period is
  known by its name, so one that's renamed is a new one.
- A change to the calendar or the rates applies to the whole year, and its differences are sent like
  any others. The `year` can't change, the year can't leave out a day that's claimed, and it spans at
  most 366 days. A running worker keeps the last good district.json while the file is bad.
- Retries wait from two seconds to five minutes, and an hour after a refusal. In the last five
  minutes before a cutoff, nothing gathers and retries wait at most 15 seconds.
- `--once` doesn't gather or retry. The next run sends what was left.
- The worker exits with 1 if it can't write to its folder, and carries on when it's started again.
