// How a run is written. Pages and downloads share this, so that they word it alike.
import ./folding { Range, Run }

// As in "Box 3, folders 4–9; Box 4, folder 1".
pub fn location(run: Run) -> Text { run.ranges.map(segment).join("; ") }

fn segment(range: Range) -> Text {
  if range.first == range.last { return "Box {range.box}, folder {range.first}" }
  "Box {range.box}, folders {range.first}–{range.last}"
}

// Returns the dates alone if all of the run's folders have the same. Otherwise, neighbors with the
// same dates share a line, as in "Box 3, folders 8–9; Box 4, folder 1: 1901".
pub fn date_lines(run: Run) -> List<Text> {
  first = run.first_dates()
  if run.ranges.all(range => range.dates.all(dates => dates == first)) { return [first] }
  run.split_by_dates().map(part => "{location(part)}: {part.first_dates()}")
}
