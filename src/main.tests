// These tests run the real main on a simulated machine. Each begins on 2027-03-01 at 09:00 UTC.
import server/scenarios {
  CommandResult, count_files_containing, main_host, read_file, run_command, start_command, wait,
  write_file,
}
import ./samples { district_json, sheet }

with scenarios

fn with_district(scene: fn()) {
  scenarios.run(main, autostart: false, files: [("d/district.json", district_json)], scene)
}

fn send(name: Str, rows: [Text]) { write_file("d/inbox/{name}", sheet(rows)) }

fn run_once() -> CommandResult { run_command("run d --once") }

// The names of the files in a folder, and their contents.
fn files_in(folder: Str) -> List<(Text, Text)> {
  var found = List<(Text, Text)>()
  main_host().edit_disk(
    disk => for path, contents in disk.files {
      if path.contains("d/{folder}/") { found.push((path, contents.utf8_lossy())) }
    }
  )
  found
}

fn rejections() -> List<Text> { files_in("rejected").map(file => file.1) }

test "a timesheet is archived, remembered, and has its bad rows reported" {
  with_district(() => {
    send("elm.csv", ["ELM,ANN,2027-02-01,1,4B,4B"])
    expect run_once().exit_code == 0

    send("elm.csv", ["ELM,ANN,2027-02-01,1,5A,5A", "ELM,ANN,soon,1,4B,4B"])
    expect run_once().stderr.contains("2 problems")
    expect files_in("inbox").is_empty() and files_in("done").size == 2
    expect rejections() == [
      """
        line 2: revision 1 was already sent with other classes, so use a higher one
        line 3: date must be a date such as 2027-02-01

        """,
    ]
  })
}

test "a file is left alone while it grows, or has a temporary name" {
  with_district(() => {
    _ = start_command("run d")
    send("oak.csv.part", [])
    for count in 1..10 {
      send("elm.csv", List.filled(count, "ELM,ANN,2027-02-01,1,4B,4B"))
      wait(500ms)
    }

    expect files_in("done").is_empty()
    wait(3s)
    expect files_in("done").size == 1 and files_in("inbox").size == 1
  })
}

test "a bad district file stops a start, but not a worker that's running" {
  with_district(() => {
    process = start_command("run d")
    wait(2s)
    write_file("d/district.json", district_json.replace("2026-27", "2027-28"))
    send("elm.csv", ["ELM,ANN,2027-02-01,1,4B,4B"])
    wait(5s)
    expect files_in("done").size == 1 and process.stderr().count("is ignored") == 1

    process.signal(:term)
    expect process.wait_for_exit(1s) == 143
    expect run_once() == CommandResult {
      exit_code: 2,
      stderr: "subpay: can't use district.json: these books are for 2026-27, and each year needs its own folder\n",
    }
  })
}

test "only one worker can use a folder" {
  with_district(() => {
    _ = start_command("run d")
    wait(2s)
    expect run_once() == CommandResult {
      exit_code: 1,
      stderr: "subpay: another process is using the journal: busy\n",
    }
  })
}
