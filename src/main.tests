// These tests run the real main on a simulated machine. Each begins on 2027-03-01 at 09:00 UTC.
import file_details
import json
import tasks
import server/scenarios {
  FakeResponse, PeerRequest, Peers, move_clock, peer_address, set_peer, CommandResult,
  count_files_containing, main_host, read_file, run_command, start_command, wait, write_file,
}
import ./books { Adjustment }
import ./samples { district_json, feb, sample_district, sheet }

// Payroll as README.md describes it. It has a clock of its own, by which it closes periods.
shared type FakePayroll {
  held: Map<Text, Adjustment> = Map(),
  refused: Set<Text> = Set(),
  unknown_teachers: List<Text> = [],
  slow_teachers: List<Text> = [],
  closed_period_attempts: Int = 0,
}

FakePayroll is Peers {
  fn respond(edit self, request: PeerRequest) -> FakeResponse {
    expect request.route == ["POST", "adjustments"]
    expect request.header("authorization") == "Bearer placeholder-token"
    sent = json.try_decode<Adjustment>(request.body) else panic("that's not an adjustment")
    delay_ms = if @slow_teachers.has(sent.teacher) { 60_000 } else { 0 }

    periods = sample_district().periods
    is_late = sent.lines.any(
      line => periods.any(each => each.name == line.period and each.cutoff <= request.at)
    )
    if is_late { @closed_period_attempts += 1 }

    if @held.get(sent.id) is some(had) {
      expect had.lines.map(line => (line.date, line.cents))
        == sent.lines.map(line => (line.date, line.cents))
      return FakeResponse { body: json.encode(had), delay_ms }
    }

    if @refused.has(sent.id) or @unknown_teachers.has(sent.teacher) {
      @refused.add(sent.id)
      body = json.object().put("id", sent.id).put("refused", "unknown teacher").finish()
      return FakeResponse { status: 422, body }
    }

    if is_late { return FakeResponse { status: 409 } }
    @held[sent.id] = sent

    // No day is ever paid twice, or taken back twice, even for a moment.
    lines = @held.values().filter(each => each.teacher == sent.teacher).flat_map(each => each.lines)
    for line in sent.lines {
      expect 0 <= lines.filter(each => each.date == line.date).sum(each => each.cents) <= 15000
    }

    FakeResponse { status: 201, body: json.encode(sent), delay_ms }
  }
}

with scenarios, Peers = FakePayroll {}

fn with_district(scene: fn()) {
  settings: [Str] = ["PAYROLL_URL={peer_address("payroll")}", "PAYROLL_TOKEN=placeholder-token"]
  scenarios.run(
    main,
    autostart: false,
    settings: settings,
    files: [("d/district.json", district_json)],
    scene,
  )
}

// A teacher's adjustments at payroll, each as its lines' days, cents and periods.
fn posted(teacher: Str) -> List<Text> {
  Peers.held.values().filter(each => each.teacher == teacher).map(each => {
    each.lines.map(line => "{line.date.day}:{line.cents}:{line.period}").join(" ")
  })
}

fn worked(teacher: Str, days: [Int]) -> List<Text> {
  days.map(day => "ELM,{teacher},{feb(day)},1,4B,4B")
}

fn send(name: Str, rows: [Text]) { write_file("d/inbox/{name}", sheet(rows)) }

fn run_once() -> CommandResult { run_command("run d --once") }

// The names of the files in a folder, and their contents.
fn files_in(folder: Str) -> List<(Text, Text)> {
  var found = List<(Text, Text)>()
  main_host().edit_disk(
    disk => for path, contents in disk.files {
      if path.contains("d/{folder}/") { found.push((path, contents.utf8_lossy())) }
    }
  )
  found
}

fn rejections() -> List<Text> { files_in("rejected").map(file => file.1) }

test "a timesheet is archived, remembered, and has its bad rows reported" {
  with_district(() => {
    send("elm.csv", ["ELM,ANN,2027-02-01,1,4B,4B"])
    expect run_once().exit_code == 0

    send("elm.csv", ["ELM,ANN,2027-02-01,1,5A,5A", "ELM,ANN,soon,1,4B,4B"])
    expect run_once().stderr.contains("elm.csv: 2, listed in rejected/")
    expect files_in("inbox").is_empty() and files_in("done").size == 2
    expect rejections() == [
      """
        line 2: revision 1 was already sent with other classes, so use a higher one
        line 3: date must be a date such as 2027-02-01

        """,
    ]
  })
}

test "a file is left alone while it grows, or has a temporary name" {
  with_district(() => {
    _ = start_command("run d")
    send(each("oak.csv.part", "oak.csv.tmp", "oak.csv~", ".oak.csv"), [])
    for count in 1..10 {
      send("elm.csv", List.filled(count, "ELM,ANN,2027-02-01,1,4B,4B"))
      wait(500ms)
    }

    expect files_in("done").is_empty()
    wait(3s)
    expect files_in("done").size == 1 and files_in("inbox").size == 1
  })
}

test "a bad district file stops a start, but not a worker that's running" {
  with_district(() => {
    process = start_command("run d")
    wait(2s)
    write_file("d/district.json", district_json.replace("2026-27", "2027-28"))
    send("elm.csv", ["ELM,ANN,2027-02-01,1,4B,4B"])
    wait(5s)
    expect files_in("done").size == 1 and process.stderr().count("is ignored") == 1

    process.signal(:term)
    expect process.wait_for_exit(1s) == 143
    expect run_once() == CommandResult {
      exit_code: 2,
      stderr: "subpay: can't use district.json: these books are for 2026-27, and each year needs its own folder\n",
    }
  })
}

test "only one worker can use a folder" {
  with_district(() => {
    _ = start_command("run d")
    wait(2s)
    expect run_once() == CommandResult {
      exit_code: 1,
      stderr: "subpay: another process is using the journal: busy\n",
    }
  })
}

test "late, repeated and corrected records become differences" {
  with_district(() => {
    for rows in [
      worked("ANN", [10, 16]),
      worked("ANN", [10, 11]),
      ["ELM,ANN,2027-02-16,2,,"],
      worked("ANN", [10, 11, 16]),
    ] {
      send("elm.csv", rows)
      expect run_once().exit_code == 0
    }

    expect posted("ANN") == [
      "10:10001:feb 16:10001:feb",
      "10:4999:feb 11:15000:feb 16:4999:feb",
      "10:-4999:feb 11:-4999:feb 16:-15000:feb",
    ]
  })
}

test "a no-break space neither breaks a run nor makes a rival school" {
  with_district(() => {
    send("elm.csv", [
      "Elm St,ANN,2027-02-01,1,Room 4,Room 4",
      "Elm St,ANN,2027-02-02,1,Room\u{a0}4,Room\u{a0}4",
      "Elm St,ANN,2027-02-03,1,Art,Art",
      "Elm\u{a0}St,ANN,2027-02-03,2,Room 4,Room 4",
    ])
    expect run_once().exit_code == 0
    expect posted("ANN") == ["1:15000:feb 2:15000:feb 3:15000:feb"]
  })
}

test "a character that can't be seen neither breaks a run nor hides a withdrawal" {
  with_district(() => {
    send("elm.csv", [
      "Elm,ANN,2027-02-01,1,4B,4B",
      "Elm,ANN,2027-02-02,1,4B\u{200b},4B\u{200b}",
      "Elm,ANN,2027-02-03,1,4B,4B",
      "Elm,BO,2027-02-01,1,4B,4B",
      "\u{feff}Elm,BO,2027-02-01,2,,",
    ])
    expect run_once().exit_code == 0
    expect (posted("ANN"), posted("BO")) == (["1:15000:feb 2:15000:feb 3:15000:feb"], [])
  })
}

test "a teacher's changes gather into one adjustment" {
  with_district(() => {
    _ = start_command("run d --gather 30s")
    for day in 1..=3 {
      send("elm.csv", worked("ANN", [day]))
      wait(8s)
    }

    expect posted("ANN").is_empty()
    wait(15s)
    expect posted("ANN") == ["1:15000:feb 2:15000:feb 3:15000:feb"]
  })
}

test "a snow day that's added to the calendar joins a run" {
  with_district(() => {
    send("elm.csv", worked("ANN", [1, 2, 4]))
    _ = start_command("run d --gather 0s")
    wait(5s)
    write_file(
      "d/district.json",
      district_json.replace(`"2027-02-12"`, `"2027-02-03", "2027-02-12"`),
    )
    wait(5s)
    expect posted("ANN")
      == ["1:10001:feb 2:10001:feb 4:10001:feb", "1:4999:feb 2:4999:feb 4:4999:feb"]
  })
}

test "calls that stall hold up neither the inbox nor other teachers" {
  with_district(() => {
    Peers.slow_teachers = ["ANN", "BO", "CY"]
    send("a.csv", ["ANN", "BO", "CY"].flat_map(teacher => worked(teacher, [1])))
    _ = start_command("run d --gather 0s")
    wait(3s)
    send("b.csv", worked("DEE", [1]) + worked("ANN", [2]))
    send("c.csv", worked("ANN", [3]))
    wait(4s)
    expect posted("DEE") == ["1:10001:feb"] and files_in("done").size == 3

    wait(30s)
    Peers.slow_teachers = []
    wait(30s)
    expect posted("ANN") == ["1:10001:feb", "1:4999:feb 2:15000:feb 3:15000:feb"]
    expect posted("BO") == ["1:10001:feb"]
  })
}

test "across a cutoff, what got through stays in its period and the rest moves on" {
  with_district(() => {
    Peers.slow_teachers = ["ANN"]
    send("a.csv", worked("ANN", [1, 2]))
    expect run_once().exit_code == 3

    set_peer("payroll", :down)
    send("b.csv", worked("BO", [1]))
    _ = start_command("run d --gather 0s")
    wait(10s)
    move_clock(1h)
    Peers.slow_teachers = []
    set_peer("payroll", :ok)
    send("c.csv", worked("ANN", [3]))
    wait(30s)
    expect posted("ANN") == ["1:10001:feb 2:10001:feb", "1:4999:mar 2:4999:mar 3:15000:mar"]
    expect posted("BO") == ["1:10001:mar"] and Peers.closed_period_attempts == 0
  })
}

test "a clock that goes back doesn't reopen a period" {
  with_district(() => {
    move_clock(2h)
    expect run_once().stderr.contains("period feb is closed")
    move_clock(-2h)
    send("a.csv", worked("ANN", [1]))
    expect run_once().exit_code == 0 and posted("ANN") == ["1:10001:mar"]
  })
}

test "a cutoff is put off only by an edit that the worker reads in time" {
  with_district(() => {
    expect run_once().exit_code == 0

    is_in_time = each(true, false)
    write_file("d/district.json", district_json.replace("2027-03-01T05", "2027-03-09T05"))
    if is_in_time { expect run_once().exit_code == 0 }
    move_clock(2h)
    expect run_once().stderr.contains("period feb is closed") == not is_in_time
  })
}

test "a running worker sends refused pay again after an hour" {
  with_district(() => {
    move_clock(2h)
    Peers.unknown_teachers = ["ANN"]
    send("a.csv", worked("ANN", [1]))
    _ = start_command("run d --gather 0s")
    wait(5s)
    Peers.unknown_teachers = []
    wait(59m)
    expect posted("ANN").is_empty()

    wait(1m)
    expect posted("ANN") == ["1:10001:mar"]
  })
}

test "with no open period, pay waits until the district adds one" {
  with_district(() => {
    write_file("d/district.json", district_json.replace("2127-01-01", "2027-04-02"))
    move_clock(24h * 60)
    send("a.csv", worked("ANN", [1]))
    run = run_once()
    expect run.exit_code == 3 and run.stderr.contains(`"ANN" has to wait`)

    write_file("d/district.json", district_json.replace("late", "summer"))
    expect run_once().exit_code == 0 and posted("ANN") == ["1:10001:summer"]
  })
}

// One day's work for each of five times as many teachers as there are senders.
fn crowd() -> List<Text> {
  List.filled_by(40, number => "ELM,T{number},2027-02-01,1,4B,4B")
}

test "with no open period, a run ends promptly however many are owed" {
  with_district(() => {
    write_file("d/district.json", district_json.replace("2127-01-01", "2027-04-02"))
    move_clock(24h * 60)
    send("a.csv", crowd())
    expect start_command("run d --once").wait_for_exit(2s) == 3
  })
}

type Fate = posted | refused | unanswered | unreachable | no_open_period

test "however a turn ends, the next teacher's begins at once" {
  with_district(() => {
    teachers = List.filled_by(40, number => "T{number + 100}")
    match each(Fate.all) {
      :posted => {}
      :refused => Peers.unknown_teachers = teachers
      :unanswered => set_peer("payroll", :status(503))
      :unreachable => set_peer("payroll", :down)
      :no_open_period => {
        write_file("d/district.json", district_json.replace("2127-01-01", "2027-04-02"))
        move_clock(24h * 60)
      }
    }

    // The crowd works on a Saturday, so its turns end with nothing to send.
    send("a.csv", crowd().map(row => row.replace("02-01", "02-06")))
    send("b.csv", teachers.flat_map(teacher => worked(teacher, [1])))
    process = start_command(each("run d --once", "run d --gather 0s"))
    wait(2s)
    expect teachers.all(teacher => process.stderr().contains(teacher))
  })
}

test "what payroll refuses stays owed, until it's accepted or withdrawn" {
  with_district(() => {
    Peers.unknown_teachers = ["ANN", "TYPO"]
    send("a.csv", worked("ANN", [1]) + worked("TYPO", [1]) + worked("BO", [1]))
    run = run_once()
    expect run.exit_code == 3 and run.stderr.contains("isn't up to date for 2 teachers")

    Peers.unknown_teachers = ["TYPO"]
    send("a.csv", ["ELM,TYPO,2027-02-01,2,,"])
    expect run_once().exit_code == 0
    expect Peers.held.keys() == ["2026-27.BO.1", "2026-27.ANN.2"]
  })
}

test "neither gathering nor a long backoff makes a change miss its cutoff" {
  with_district(() => {
    Peers.unknown_teachers = ["BO"]
    send("a.csv", worked("BO", [1]))
    _ = start_command("run d --gather 20s")
    wait(30s)
    Peers.unknown_teachers = []
    move_clock(59m)
    wait(20s)
    send("b.csv", worked("ANN", [1]))
    wait(1m)
    expect posted("ANN") == ["1:10001:feb"] and posted("BO") == ["1:10001:feb"]
  })
}

test "gathering ends five minutes before a cutoff" {
  with_district(() => {
    send("a.csv", worked("ANN", [1]))
    _ = start_command("run d --gather 2h")
    wait(5s)
    move_clock(54m)
    wait(45s)
    expect posted("ANN").is_empty()

    wait(20s)
    expect posted("ANN") == ["1:10001:feb"]
  })
}

test "status lists what's waiting, even while the worker runs" {
  with_district(() => {
    expect run_command("status d").exit_code == 1

    send("a.csv", worked("ANN", [1, 15]) + ["OAK,ANN,2027-02-01,1,,Art"])
    _ = start_command("run d")
    wait(5s)
    expect run_command("status d") == CommandResult {
      stdout: """
        Conflicts for the clerk:
          ANN 2027-02-01 afternoon: ELM (4B), OAK (ART)
        Unpaid, since there was no school:
          ANN 2027-02-15
        Not yet confirmed by payroll:
          ANN 50.01
        Closed periods:
          jan

        """,
    }
  })
}

test "a statement has the periods that payroll used" {
  with_district(() => {
    Peers.slow_teachers = ["ANN"]
    send("a.csv", worked("ANN", [1]))
    expect run_once().exit_code == 3

    Peers.slow_teachers = []
    move_clock(2h)
    send("a.csv", ["ELM,ANN,2027-02-01,2,4B,"])
    expect run_once().exit_code == 0

    set_peer("payroll", :status(503))
    send("a.csv", worked("ANN", [2]))
    expect run_once().exit_code == 3
    expect run_command("statement d ann") == CommandResult {
      stdout: """
        Posted lines:
          2027-02-01     100.01  feb  2026-27.ANN.1
          2027-02-01     -50.00  mar  2026-27.ANN.2
        Posted: 50.01
        Not yet confirmed: 100.01
        Earned: 150.02

        """,
    }

    expect run_command("statement d bo")
      == CommandResult { exit_code: 1, stderr: "subpay: that teacher has no records\n" }
  })
}

test "a conflict waits for the clerk, who can also change a decision" {
  with_district(() => {
    _ = start_command("run d --gather 0s")
    send("elm.csv", worked("ANN", [1, 2]) + ["ELM,ANN,2027-02-03,1,4B,"])
    wait(5s)
    send("oak.csv", ["OAK,ANN,2027-02-03,1,ART,"])
    wait(5s)
    expect run_command("resolve d ann 2027-02-03 morning oak")
      == CommandResult { stdout: "The worker will give that morning to OAK, and not to ELM.\n" }
    wait(5s)
    expect run_command("status d").stdout.starts_with("Conflicts for the clerk: none")
    expect run_command("resolve d ann 2027-02-03 morning elm").exit_code == 0
    wait(5s)
    expect posted("ANN") == [
      "1:15000:feb 2:15000:feb 3:7500:feb",
      "1:-4999:feb 2:-4999:feb 3:-7500:feb",
      "3:5001:feb",
      "1:4999:feb 2:4999:feb 3:2499:feb",
    ]
  })
}

test "a decision is refused if it doesn't fit the claims, now or when the worker gets to it" {
  with_district(() => {
    send("a.csv", worked("ANN", [1]) + ["OAK,ANN,2027-02-01,1,ART,"])
    expect run_once().exit_code == 0
    expect run_command("resolve d ANN 2027-02-01 afternoon ELM")
      == CommandResult { exit_code: 1, stderr: "subpay: that half day has no conflict\n" }
    expect run_command("resolve d ANN 2027-02-01 morning YEW")
      == CommandResult { exit_code: 1, stderr: "subpay: that half day is claimed by ELM, OAK\n" }
    expect run_command("resolve d ANN 2027-02-01 evening ELM").exit_code == 2

    expect run_command("resolve d ANN 2027-02-01 morning ELM").exit_code == 0
    send("b.csv", ["YEW,ANN,2027-02-01,1,GYM,"])
    expect run_once().exit_code == 0
    expect rejections() == ["that half day is claimed by ELM, OAK, YEW\n"]
    expect posted("ANN") == ["1:5000:feb"]
  })
}

test "resolve refuses a teacher, a day or a school that can't be right" {
  with_district(() => {
    send("a.csv", worked("ANN", [1]) + ["OAK,ANN,2027-02-01,1,ART,"])
    expect run_once().exit_code == 0

    (arguments, reason) = each(
      ("../ANN 2027-02-01 morning ELM", "that teacher has no records"),
      ("BO 2027-02-01 morning ELM", "that half day has no conflict"),
      ("ANN 2027-02-02 morning ELM", "that half day has no conflict"),
      ("ANN 2027-02-01 morning ' '", "the school is blank"),
    )
    expect run_command("resolve d {arguments}")
      == CommandResult { exit_code: 1, stderr: "subpay: {reason}\n" }
    expect files_in("decisions").is_empty()
  })
}

// ## Failures

test "a file that can't be used is reported, and the others go on" {
  with_district(() => {
    send("a.csv", worked("BO", [1]))
    send("b.csv", worked("ANN", [1]))
    write_file("d/decisions/a.json", "\{}")
    write_file("d/decisions/b.json", "\{}")
    main_host().edit_disk(
      disk => for tray, name in Map.of_pairs([("inbox", "a.csv"), ("decisions", "a.json")]) {
        with Fs, Disk, FileInfo, FileControl = edit disk {
          file_details.chmod("d/{tray}/{name}", 0)
        }
      }
    )
    expect run_once().exit_code == 0
    expect posted("ANN") == ["1:10001:feb"] and files_in("done").size == 4
    expect rejections().count(text => text.contains("may not read the file")) == 2
    expect rejections().count(text => text.starts_with("that isn't a decision")) == 1
  })
}

// What payroll holds for each of the first days of February.
fn paid(teacher: Str) -> List<Int> {
  lines = Peers.held.values().filter(each => each.teacher == teacher).flat_map(each => each.lines)
  List.filled_by(3, at => lines.filter(line => line.date == feb(at + 1)).sum(line => line.cents))
}

test "whatever fails, no timesheet is lost and each cent is posted once" {
  with_district(() => {
    send("a.csv", worked("ANN", [1, 2]))
    expect run_once().exit_code == 0

    send("a.csv", worked("ANN", [3]) + worked("BO", [1]) + ["ELM,CY,soon,1,4B,4B"])
    _ = simulate(() => run_once())

    // This undoes Bo's day, whether or not payroll has it yet.
    send("b.csv", ["ELM,BO,2027-02-01,2,,"])
    expect run_once().exit_code == 0
    expect paid("ANN") == [15000, 15000, 15000] and paid("BO") == [0, 0, 0]
    expect rejections().has("line 4: date must be a date such as 2027-02-01\n")

    // A power cut during a move can leave a file in both folders, and then it's archived twice.
    expect Set.of(files_in("done").map(file => file.1)).size == 3
    expect files_in("inbox").is_empty() and files_in("working").is_empty()
  })
}

test "whatever fails, refused pay is posted once, and what's posted stays in its period" {
  with_district(() => {
    send("a.csv", worked("ANN", [1, 2]))
    expect run_once().exit_code == 0

    Peers.unknown_teachers = ["ANN"]
    send("a.csv", worked("ANN", [3]))
    _ = simulate(() => run_once())

    move_clock(2h)
    Peers.unknown_teachers = []
    send("b.csv", ["ELM,ANN,2027-02-03,2,4B,"])

    // The first run may only learn that payroll refused the pending adjustment.
    _ = run_once()
    expect run_once().exit_code == 0
    expect posted("ANN")[0] == "1:10001:feb 2:10001:feb"
    expect posted("ANN")[1..].all(lines => not lines.contains("feb"))
    expect paid("ANN") == [15000, 15000, 7500]
    expect run_command("statement d ANN").stdout
      .ends_with("Posted: 375.00\nNot yet confirmed: 0.00\nEarned: 375.00\n")
  })
}

test "whatever fails, a decision that the clerk was promised is carried out" {
  with_district(() => {
    send("a.csv", worked("ANN", [1, 2, 3]) + ["OAK,ANN,2027-02-02,1,ART,ART"])
    expect run_once().exit_code == 0

    resolved = simulate(() => {
      result = run_command("resolve d ANN 2027-02-02 morning ELM")
      _ = run_once()
      result
    })

    expect run_once().exit_code == 0
    expect paid("ANN") == [15000, 7500, 15000]
      or (resolved.exit_code != 0 and paid("ANN") == [10001, 0, 10001])
  })
}

test "schools, clerks and a flaky payroll can all act at once, across a cutoff" {
  with_district(() => {
    send("a.csv", worked("ANN", [1, 2]) + ["OAK,ANN,2027-02-02,1,ART,ART"])
    expect run_once().exit_code == 0

    move_clock(3590s)
    set_peer("payroll", :flaky(50))
    process = start_command("run d --gather 1s")
    _ = simulate(
      only: [],
      () => tasks.all(
        () => for day in 1..=3 {
          send("elm{day}.csv", ["ANN", "BO", "CY"].flat_map(teacher => worked(teacher, [day])))
          wait(4s)
        },
        () => {
          expect run_command("resolve d ANN 2027-02-02 morning ELM").exit_code == 0
        },
        () => {
          expect run_command("resolve d ANN 2027-02-02 afternoon OAK").exit_code == 0
        },
      ),
    )

    process.signal(:kill)
    set_peer("payroll", :ok)
    expect run_once().exit_code == 0
    expect paid("ANN") == [15000, 12500, 15000]
    expect paid("BO") == [15000, 15000, 15000] and paid("CY") == paid("BO")
  })
}
