// What a researcher gets from the server. Each of these is about the finding aid "reed", unless
// it's given another `id`.
import server/scenarios { anonymous }
import ../catalog { Folder }
import ../render_cache { Rendered }
import ./reading { Row }

// The addresses of "reed"'s page and download.
pub const public_paths: List<Text> = ["/aids/reed", "/aids/reed/containers.csv"]

// The titles that the front page lists.
pub fn listed_titles() -> List<Text> { reading.texts_of(anonymous().get("/").body, "li") }

pub fn page_rows() -> List<Row> { reading.rows_of_page(anonymous().get("/aids/reed").body) }

pub fn download_rows() -> List<Row> {
  reading.rows_of_download(anonymous().get("/aids/reed/containers.csv").body)
}

// As in "1,204 folders".
pub fn page_total(id: Str = "reed") -> Text {
  reading.total_of_page(anonymous().get("/aids/{id}").body)
}

// A finding aid's page and download. `rows` is none if it isn't published.
pub type BothForms { page: Text, download: Text, pub readonly rows: List<Row>? }

// Fetches both forms, and expects them to agree with each other and with the front page. So it
// doesn't suit a run that the download has to split, or a list that's being edited.
pub fn shown(id: Str = "reed") -> BothForms {
  (page, download) = (anonymous().get("/aids/{id}"), anonymous().get("/aids/{id}/containers.csv"))
  is_published = anonymous().get("/").body.contains("'/aids/{id}'")
  status = if is_published { 200 } else { 404 }
  expect page.status() == status and download.status() == status
  if not is_published {
    return BothForms { page: page.body, download: download.body, rows: none }
  }

  rows = reading.rows_of_page(page.body)
  expect reading.rows_of_download(download.body) == rows
  BothForms { page: page.body, download: download.body, rows }
}

// Whether the text is anywhere in both forms. It fails if it's in just one.
pub fn BothForms.has(self, text: Str) -> Bool {
  expect @page.contains(text) == @download.contains(text)
  @page.contains(text)
}

pub fn BothForms.only_row(self) -> Row {
  some([row]) = @rows else panic("there should be just one row")
  row
}

// The folders that the rows expand to, or none if the finding aid isn't published.
pub fn BothForms.folders(self) -> List<Folder>? { @rows.map(rows => reading.expanded(rows)) }

// How many pages and downloads the server has rendered, of any finding aid.
pub fn render_count() -> Int { Rendered.put.calls.size }
