// Folds runs of folders that have the same title into ranges.
import ./catalog { Dates, Number, Title }

// A folder as a researcher sees it.
pub data Listed { box: Number, number: Number, title: Title, dates: Dates }

// The folders from `first` through `last` in one box, with each one's dates.
pub type Range {
  pub readonly box: Number,
  pub readonly first: Number,
  pub readonly last: Number,
  pub readonly dates: List<Dates>,
}
  claim @first <= @last and @dates.size == @last - @first + 1

// Folders that follow one another in the list, and have the same title.
pub type Run { pub readonly title: Title, pub readonly ranges: List<Range> }
  claim @ranges.size >= 1
  // No two of its ranges could have been written as one.
  claim every i in 1..@ranges.size {
    @ranges[i - 1].box != @ranges[i].box or @ranges[i - 1].last + 1 != @ranges[i].first
  }

// What a reader gets by expanding the ranges. Only claims use these.
pub spec data Expanded { box: Int, number: Int, title: Text, dates: Text }

pub spec fn expand_range(title: Text, range: Range) -> [Expanded] {
  range_list(0, range.last - range.first + 1)
    .map(i => Expanded { box: range.box, number: range.first + i, title, dates: range.dates[i] })
}

pub spec fn expand_run(run: Run) -> [Expanded] {
  run.ranges.flat_map(range => expand_range(run.title, range))
}

pub spec fn expand(runs: [Run]) -> [Expanded] { runs.flat_map(run => expand_run(run)) }

pub spec fn as_expanded(folder: Listed) -> Expanded {
  Expanded { box: folder.box, number: folder.number, title: folder.title, dates: folder.dates }
}

pub fn fold(folders: [Listed]) -> List<Run> {
  claim expand(result) == folders.map(folder => as_expanded(folder))

  // No two runs could have been written as one.
  claim every i in 1..result.size { result[i - 1].title != result[i].title }

  var runs = List<Run>()
  for done, folder in folders {
    invariant expand(runs) == folders[..done].map(each => as_expanded(each))
    invariant every i in 1..runs.size { runs[i - 1].title != runs[i].title }

    if runs.last() is some(run) and run.title == folder.title {
      runs[runs.size - 1].add(folder)
    } else {
      runs.push(Run.of(folder))
    }
  }

  runs
}

fn Run.of(folder: Listed) -> Run {
  claim expand_run(result) == [as_expanded(folder)] and result.title == folder.title
  claim result.first_dates() == folder.dates

  Run { title: folder.title, ranges: [Range.of(folder)] }
}

fn Run.add(edit self, folder: Listed) {
  proved require folder.title == @title
  claim expand_run(self) == expand_run(old self) + [as_expanded(folder)] and @title == old @title
  claim @first_dates() == (old self).first_dates()

  at = @ranges.size - 1
  if @ranges[at].box == folder.box and @ranges[at].last + 1 == folder.number {
    @ranges[at].add(folder)
  } else {
    @ranges.push(Range.of(folder))
  }
}

fn Range.of(folder: Listed) -> Range {
  claim expand_range(folder.title, result) == [as_expanded(folder)]

  Range { box: folder.box, first: folder.number, last: folder.number, dates: [folder.dates] }
}

fn Range.add(edit self, folder: Listed) {
  proved require folder.box == @box and folder.number == @last + 1
  claim expand_range(folder.title, self)
    == expand_range(folder.title, old self) + [as_expanded(folder)]

  @last = folder.number
  @dates.push(folder.dates)
}

pub fn Run.folder_count(self) -> Int {
  claim result == expand_run(self).size

  @ranges.sum(range => range.dates.size)
}

// Cuts the run after every `size` folders.
pub fn Run.split_by_count(self, size: Int) -> List<Run> {
  require size >= 1
  claim expand(result) == expand_run(self)
  claim every part in result { expand_run(part).size <= size }
  claim every i in 1..result.size { expand_run(result[i - 1]).size == size }

  folders = @folders()
  var parts = List<Run>()
  for done, folder in folders {
    invariant expand(parts) == folders[..done].map(each => as_expanded(each))
    invariant every part in parts { part.title == @title and expand_run(part).size <= size }
    invariant every i in 1..parts.size { expand_run(parts[i - 1]).size == size }

    if parts.last() is some(part) and part.folder_count() < size {
      parts[parts.size - 1].add(folder)
    } else {
      parts.push(Run.of(folder))
    }
  }

  parts
}

// Cuts the run wherever its dates change.
pub fn Run.split_by_dates(self) -> List<Run> {
  claim expand(result) == expand_run(self)
  claim every part in result { has_same_dates(part) }

  // No two parts could have been written as one.
  claim every i in 1..result.size { result[i - 1].first_dates() != result[i].first_dates() }

  folders = @folders()
  var parts = List<Run>()
  for done, folder in folders {
    invariant expand(parts) == folders[..done].map(each => as_expanded(each))
    invariant every part in parts { part.title == @title and has_same_dates(part) }
    invariant every i in 1..parts.size { parts[i - 1].first_dates() != parts[i].first_dates() }

    if parts.last() is some(part) and part.first_dates() == folder.dates {
      parts[parts.size - 1].add(folder)
    } else {
      parts.push(Run.of(folder))
    }
  }

  parts
}

spec fn has_same_dates(run: Run) -> Bool {
  every folder in expand_run(run) { folder.dates == run.first_dates() }
}

pub fn Run.first_dates(self) -> Str { @ranges[0].dates[0] }

fn Run.folders(self) -> List<Listed> {
  claim result.map(folder => as_expanded(folder)) == expand_run(self)
  claim every folder in result { folder.title == @title }

  @ranges.flat_map(range => List.filled_by(range.dates.size, i => {
    Listed { box: range.box, number: range.first + i, title: @title, dates: range.dates[i] }
  }))
}
