import ./pay
import ./samples { feb, sample_district }

test "a journal that doesn't make sense isn't read as if it did" {
  start = Event.configured(sample_district())
  issued = Event.issued("ANN", [pay.Line { date: feb(1), cents: 100 }])
  var found: Books? = none
  expect not replay(edit found, "nonsense")
  expect not replay(edit found, encoded([issued]))
  expect replay(edit found, encoded([start, issued]))
  expect found?.has_pending("ANN") == true and found?.unsaved == []
  expect not replay(edit found, encoded([each(issued, Event.confirmed("ANN", ["feb", "feb"]))]))
}

fn encoded(events: List<Event>) -> List<u8> { bytes.encode(events) }
