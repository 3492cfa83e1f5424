import ./days
import ./pay
import ./samples { decision, feb, look_alikes, record, sample_district }

test "a journal that doesn't make sense isn't read as if it did" {
  start = Event.configured(sample_district())
  issued = Event.issued("ANN", [pay.Line { date: feb(1), cents: 100 }])
  var found: Books? = none
  expect not replay(edit found, "nonsense")
  expect not replay(edit found, encoded([issued]))
  expect replay(edit found, encoded([start, issued]))
  expect found?.has_pending("ANN") == true and found?.unsaved == []
  expect not replay(edit found, encoded([each(issued, Event.confirmed("ANN", ["feb", "feb"]))]))
}

test "a name that was saved with a no-break space is read with a plain one" {
  (elm, room) = ("ELM\u{a0}ST", "ROOM\u{a0}4")
  var found: Books? = none
  expect replay(edit found, encoded([
    :configured(sample_district()),
    :recorded(record(elm, 1, room, room)),
    :recorded(record("OAK", 1, "ART", "")),
    :decided(decision(1, :morning, elm, [elm, "OAK", "\u{a0}"])),
  ]))
  expect found?.day("ANN", feb(1))?.paid_class(each(days.Half.all))
    == days.Class { school: "ELM ST", name: "ROOM 4" }
}

test "however an older worker spelled a name, it's read as a new row's would be" {
  for name in look_alikes("ÉCOLE 4") {
    var found: Books? = none
    expect replay(edit found, encoded([
      :configured(sample_district()),
      :recorded(record(name, 1, name, name)),
      :recorded(record("OAK", 1, "ART", "")),
      :decided(decision(1, :morning, name, [name, "OAK"])),
    ]))
    for half in days.Half.all {
      expect found?.day("ANN", feb(1))?.paid_class(half)
        == days.Class { school: "ÉCOLE 4", name: "ÉCOLE 4" }
    }
  }
}

fn encoded(events: List<Event>) -> List<u8> { bytes.encode(events) }
