import html
import ./catalog { Dates, Folder, Title }
import ./download
import ./helpers/reading
import ./helpers/samples { Step, open, papers }

pub fn page_of(folders: [Folder]) -> Text {
  finding_aid("reed", publication.of(papers, folders)).into_text()
}

fn read_back(folders: [Folder]) -> List<Folder> {
  reading.expanded(reading.rows_of_page(page_of(folders)))
}

test "a page expands to the open folders, and counts them" (
  steps: List<Step>,
  title: Title,
  dates: Dates,
) {
  folders = samples.drawn_list(steps, title, dates)
  shown = folders.filter(folder => folder.restriction is none)
  expect read_back(folders) == shown
  expect reading.total_of_page(page_of(folders)) == shown.size.with_noun("folder", "folders")
}

test "a short list has the same rows in both forms" (
  steps: List<Step>,
  title: Title,
  dates: Dates,
) {
  folders = samples.drawn_list(steps, title, dates)
  var sheet = download.container_list(publication.of(papers, folders))
  expect reading.rows_of_page(page_of(folders)) == reading.rows_of_download(sheet.take_text())
}

test "text that looks like markup is read back exactly" {
  text = each("</td><td>", "<li>a</li>", "&amp;", "<!--", "a \"b\" 'c'", "Box 1, folder 1: 1901")
  odd = open(1, 1, text, text)
  folders = [odd, Folder { ..odd, number: 2, dates: each(text, "1") }]
  expect read_back(folders) == folders
}

// One run of folders, each from a year of its own.
fn diaries(count: Size) -> List<Folder> {
  List.filled_by(count, i => open(1, i + 1, "Diaries", "{1901 + i}"))
}

test "dates by folder are in the folders' order" {
  expect reading.texts_of(page_of(diaries(3)), "li")
    == ["Box 1, folder 1: 1901", "Box 1, folder 2: 1902", "Box 1, folder 3: 1903"]
}

// For each row that has dates by folder, whether a browser shows them at first.
fn starts_open(folders: [Folder]) -> List<Bool> {
  html.tokens(page_of(folders)).filter_map(token => {
    if token is :start(tag) and tag.name == "details" { tag.get("open") is not none } else { none }
  })
}

test "dates by folder start closed if they have more than 12 lines" {
  expect starts_open(diaries(each(2, 12))) == [true]
  expect starts_open(diaries(each(13, 100))) == [false]

  // A restricted folder isn't one of the row's.
  expect starts_open(diaries(12) + [Folder { ..diaries(13)[12], restriction: "Closed" }]) == [true]
}

test "it's the lines of dates that count, however many folders they cover" {
  (boxes, is_open) = each((12, true), (13, false), (70, false))
  expect starts_open(samples.boxes_by_year(boxes)) == [is_open]
}

test "dates that a whole row shares are never hidden" {
  expect starts_open(diaries(each(1, 2, 13)).map(folder => Folder { ..folder, dates: "1901" }))
    == []
}

test "the total is written in words that fit it" {
  (count, total) =
    each((0, "0 folders"), (1, "1 folder"), (2, "2 folders"), (1_204, "1,204 folders"))
  expect reading.total_of_page(page_of(diaries(count))) == total
}

test "a page has its finding aid's title and description" {
  page = page_of([])
  expect reading.texts_of(page, each("title", "h1")) == ["Papers"]
  expect reading.texts_of(page, "p")[0] == "Given in 1960."
}
