// Downloads a sheet, edits it as an archivist would, and sends it back. Each request is from Ann
// and about the finding aid "reed", unless it's given another `by` or `id`.
import csv
import json { Json }
import server/scenarios { Reply, TestClient }
import ../catalog { Place }
import ./archivists { archivist }

pub fn sheet_of(id: Str = "reed") -> Text {
  reply = archivist().get("/staff/aids/{id}/folders.csv")
  expect reply.status() == 200
  reply.body
}

// Changes the one place in a sheet that has this text.
pub fn edited(sheet: Str, from: Str, to: Str) -> Text {
  expect sheet.count(from) == 1
  sheet.replace(from, to)
}

pub fn without_row(sheet: Str, box: Int, number: Int) -> Text {
  lines = sheet.lines().map(line => Text(line))
  kept = lines.filter(line => not line.starts_with("{box},{number},"))
  expect kept.size == lines.size - 1
  kept.join("\n")
}

// The sheet as it would be with its Note column deleted.
pub fn without_note_column(sheet: Str) -> Text {
  var text = ""
  for row in csv.rows(sheet, ',') { csv.add_exact_row(edit text, row[..5] + row[6..], ',') }
  text
}

pub fn put_sheet(
  text: Str,
  query: Str = "",
  id: Str = "reed",
  by: TestClient = archivist(),
) -> Reply {
  by.with_header("content-type", "text/csv")
    .call_with_bytes("PUT", "/staff/aids/{id}/folders.csv{query}", text)
}

// The reply to an accepted upload, or to a preview.
pub data UploadReply is Json {
  added: Int,
  removed: Int,
  changed: Int,
  lifted: List<Place>,
  revealed: List<RevealedRow>,
}

pub data RevealedRow { box: Int, number: Int, title: Text }

// As in "+1 -1 ~0 lifted 4/2 revealed 5/1 Wills".
pub fn UploadReply.summary(self) -> Text {
  "+{@added} -{@removed} ~{@changed}"
    + @lifted.map(place => " lifted {place.box}/{place.number}").join("")
    + @revealed.map(row => " revealed {row.box}/{row.number} {row.title}").join("")
}

// The reply's summary, or else its refusal, as in "409 stale_sheet".
pub fn outcome(reply: Reply) -> Text {
  if reply.status() != 200 { return "{reply.status()} {reply.text_at("error")}" }
  json.decode<UploadReply>(reply.body).summary()
}

// The row and the column of each problem in a sheet that's refused, as in `3 "Box"`.
pub fn problems_with(sheet: Str) -> List<Text> {
  reply = put_sheet(sheet)
  expect outcome(reply) == "400 bad_sheet" and put_sheet(sheet, "?preview=true").body == reply.body
  List.filled_by(Size(reply.int_at("problems.size")), i => {
    expect not reply.text_at("problems.{i}.message").is_empty()
    "{reply.int_at("problems.{i}.row")} {reply.json_at("problems.{i}.column")}"
  })
}
