import ./model { entry }
import ./timeline { Length, Span }

fn arrange_all(entries: [Entry], pauses: [(Time, Time)]) -> List<(Version, Time)> {
  spans = pauses.map(((start_ms, end_ms)) => Span { start_ms, end_ms })
  slots = arrange(entries, List.filled(entries.size, true), Pauses(spans))
  slots.map(slot => (slot.version, slot.start_ms))
}

test "a clip waits for its event, and then for a pause that can hold it" {
  expect arrange_all([entry(short: 3, earliest: 6)], [(0, 10), (20, 30)]) == [(:short, 6)]
  expect arrange_all([entry(short: 3, earliest: 8)], [(0, 10), (20, 30)]) == [(:short, 20)]
}

test "spare room goes to the more important description, or else the earlier one" {
  (minor, major) = (entry(1, long: 6, short: 3), entry(2, long: 6, short: 3))
  expect arrange_all([minor, major], [(0, 8)]) == [(:short, 0), (:short, 3)]
  expect arrange_all([minor, major], [(0, 9)]) == [(:short, 0), (:long, 3)]
  expect arrange_all([minor, minor], [(0, 9)]) == [(:long, 0), (:short, 6)]
  expect arrange_all([minor, major], [(0, 12)]) == [(:long, 0), (:long, 6)]
}

test "a long recording may move the next clip to a later pause, but not past its latest moment" {
  first = entry(long: 8, short: 2)
  pauses: List<(Time, Time)> = [(0, 8), (20, 30)]
  expect arrange_all([first, entry(short: 3, latest: 23)], pauses) == [(:long, 0), (:short, 20)]
  expect arrange_all([first, entry(short: 3, latest: 22)], pauses) == [(:short, 0), (:short, 2)]
}

test "the long recording plays if it's the only one, or is no longer than the short one" {
  short: Length? = each(none, 4, 9)
  expect arrange_all([entry(long: 4, short: short)], [(0, 4)]) == [(:long, 0)]
}
