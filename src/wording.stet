// How a run is written. Pages and downloads share this, so that they always agree.
import ./folding { Range, Run }

// As in "Box 3, folders 4–9; Box 4, folder 1".
pub fn location(run: Run) -> Text { run.ranges.map(segment).join("; ") }

fn segment(range: Range) -> Text {
  if range.first == range.last { return one_folder(range.box, range.first) }
  "Box {range.box}, folders {range.first}–{range.last}"
}

fn one_folder(box: Int, number: Int) -> Text { "Box {box}, folder {number}" }

// Returns the dates alone if all of the run's folders have the same, and otherwise a line for each
// folder, as in "Box 3, folder 4: 1901".
pub fn date_lines(run: Run) -> List<Text> {
  first = run.ranges[0].dates[0]
  if run.ranges.all(range => range.dates.all(dates => dates == first)) { return [first] }

  var lines = List<Text>()
  for range in run.ranges {
    for offset, dates in range.dates {
      lines.push("{one_folder(range.box, range.first + offset)}: {dates}")
    }
  }

  lines
}
