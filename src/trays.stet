// A folder that others drop files into. A file moves to working/ before it's read, so that a newer
// one of the same name can't be archived unread, and on to done/ once its effects are saved.
import io
import system
import time

// Files are read whole. This is room for a year of about 16,000 teachers' rows.
pub const max_file_bytes = 256_000_000

// The fault is in this one file, so the others can go on.
pub data Unreadable { reason: Text }

pub type Tray {
  top: Path,
  name: Text,
  last_seen: Map<Text, io.Stat> = Map(),  // the files that were left there at the last look
}

pub fn Tray.open(top: Path, name: Str) -> Tray {
  tray = Tray { top, name }
  for folder in [tray.incoming(), tray.working(), "{top}/done", "{top}/rejected"] {
    io.make_folders(folder)
  }

  tray
}

fn Tray.incoming(self) -> Path { "{@top}/{@name}" }
fn Tray.working(self) -> Path { "{@top}/working/{@name}" }

// Takes in each file that hasn't changed since the last call, and so isn't still being copied.
// Returns the names of all that are in hand, including any that a crash left there.
pub fn Tray.collect(edit self) -> List<Text> {
  stamp = time.format(Clock.now()).replace(":", "")
  earlier = replace(edit @last_seen, Map())
  for index, entry in io.list(@incoming()) {
    if entry.stat.kind is not :file or is_temporary(entry.name) { continue }
    if earlier.get(entry.name) != entry.stat {
      @last_seen[entry.name] = entry.stat
      continue
    }

    // Schools reuse names, and the system limits their length.
    unique_name = "{stamp}-{index.zero_pad(4)}-{entry.name.last_bytes(150)}"
    io.rename_new(
      "{@incoming()}/{entry.name}",
      "{@working()}/{unique_name}",
    ) catch io.Error { reason: :missing, .. } {}  // Its sender took it back.
  }

  io.list_names(@working())
}

fn is_temporary(name: Str) -> Bool {
  name.starts_with(".") or ["~", ".part", ".tmp"].any(ending => name.ends_with(ending))
}

pub fn Tray.is_empty(self) -> Bool { @last_seen.is_empty() }

pub fn Tray.read(self, name: Str) -> List<u8> {
  io.read("{@working()}/{name}", max_file_bytes) catch e {
    reason: Text = match e.reason {
      :denied => "the worker may not read the file"
      :too_large => "the file is over {max_file_bytes / 1_000_000} MB"
      else => fail e
    }

    fail Unreadable { reason }
  }
}

// Archives a file, with a report of what was wrong with it, if anything was.
pub fn Tray.finish(self, name: Str, problems: [Text]) {
  claim before io.rename(_, _, _) { problems.is_empty() or io.save returned _ }

  if not problems.is_empty() {
    io.save("{@top}/rejected/{name}.txt", "{problems.join("\n")}\n")
    Log.line("problems in {name}: {problems.size}, listed in rejected/")
  }

  io.rename("{@working()}/{name}", "{@top}/done/{name}")
}
