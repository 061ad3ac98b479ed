// Reads a page or a download as a researcher would. This shares no code with the folding or the
// wording, so that it can check them.
import csv
import html
import ../catalog { Folder, Number, Place }

// A row of a container list, with each line of its dates.
pub data Row { title: Text, location: Text, dates: List<Text>, count: Text }

const columns: List<Text> = ["Title", "Location", "Dates", "Folders"]

pub fn rows_of_download(text: Str) -> List<Row> {
  rows = csv.rows(text, ',')
  expect rows[0] == columns
  rows[1..].map(row => {
    [title, location, dates, count] = row.map(csv.unescape_formula) else panic("bad row")
    Row { title, location, dates: dates.split('\n').map(line => Text(line)), count }
  })
}

pub fn rows_of_page(page: Str) -> List<Row> {
  tokens = html.tokens(page)
  expect elements(tokens, "th").map(text_of) == columns
  [body] = elements(tokens, "tbody") else panic("a page has one table")
  elements(body, "tr").map(row => {
    [title, location, dates, count] = elements(row, "td") else panic("bad row")
    lines = elements(dates, "li").map(text_of)
    Row {
      title: text_of(title),
      location: text_of(location),
      dates: if lines.is_empty() { [text_of(dates)] } else { lines },
      count: text_of(count),
    }
  })
}

// The text of each element of a page that has this name.
pub fn texts_of(page: Str, name: Str) -> List<Text> {
  elements(html.tokens(page), name).map(text_of)
}

// The total above a page's list, as in "1,204 folders".
pub fn total_of_page(page: Str) -> Text { texts_of(page, "p")[1].cut('.').0 }

// What's inside each element that has this name. None of them may be inside another.
fn elements(tokens: [html.Token], name: Str) -> List<List<html.Token>> {
  var found = List<List<html.Token>>(), start = 0
  for at, token in tokens {
    if token is :start(tag) and tag.name == name { start = at + 1 }
    if token is :end(ended) and ended == name { found.push(copy tokens[start..at]) }
  }

  found
}

fn text_of(tokens: [html.Token]) -> Text {
  var all = ""
  for token in tokens {
    if token is :text(part) { all.add(part) }
  }

  all
}

// The folders that the rows stand for. It also checks that each run is in one row.
pub fn expanded(rows: [Row]) -> List<Folder> {
  for i in 1..rows.size { expect rows[i - 1].title != rows[i].title }
  rows.flat_map(folders_in)
}

// The folders that one row stands for. It also checks the row's count, and that nothing could have
// been written more briefly.
pub fn folders_in(row: Row) -> List<Folder> {
  places = places_in(row.location)
  expect row.count == "{places.size}"
  dated = if row.dates is [only] { places.map(place => (place, only)) } else { dates_in(row.dates) }
  expect dated.map(((place, _)) => place) == places
  dated.map(((place, dates)) => {
    Folder { box: place.box, number: place.number, title: row.title, dates, restriction: none }
  })
}

// Reads lines such as "Box 3, folders 8–9: 1901" as each folder's place and dates.
fn dates_in(lines: [Text]) -> List<(Place, Text)> {
  var dated = List<(Place, Text)>()
  for line in lines {
    (location, some(dates)) = line.cut_text(": ") else panic("bad dates")
    expect dated.last()?.1 != dates
    for place in places_in(location) { dated.push((place, dates)) }
  }

  dated
}

// Reads "Box 3, folders 4–9; Box 4, folder 1" as each folder's place.
fn places_in(location: Str) -> List<Place> {
  var places = List<Place>()
  for segment in location.split_text("; ") {
    ["Box", box, noun, numbers] = segment.replace(",", "").words().list() else panic("bad segment")
    (first, last) = numbers.cut_text("–")
    expect noun == if last is none { "folder" } else { "folders" }
    expect last is none or number_in(first) < number_in(last else first)
    expect not (places.last() is some(previous)
      and previous.box == number_in(box)
      and previous.number + 1 == number_in(first))
    for number in number_in(first)..=number_in(last else first) {
      places.push(Place { box: number_in(box), number })
    }
  }

  places
}

fn number_in(text: Str) -> Number {
  Number.of(text.to_int() else panic("not a number")) else panic("out of range")
}

// The length of a download's longest cell, as Excel counts it: in UTF-16, and with any ' marks.
pub fn longest_cell(download: Str) -> Int {
  csv.rows(download, ',').flat_map(row => row.map(cell => cell.utf16_size())).max() else 0
}
