// What a finding aid's page and download show.
import csv
import json
import server/scenarios { anonymous }
import ../catalog { Folder }
import ../helpers/archivists { add_aid, add_folders, archivist, change_folder }
import ../helpers/reading { Row }
import ../helpers/researchers { download_rows, page_rows, page_total, public_paths, shown }
import ../helpers/samples { open, restricted }
import ../helpers/setups { with_folders }
import ../main { with_server }

with scenarios

test "a page has the open folders, folded and counted" {
  folders = [open(3, 4), open(3, 5), restricted(3, 6), open(4, 1), open(4, 2, "Maps")]
  with_folders(folders, () => {
    page = anonymous().get("/aids/reed")
    expect page.status() == 200 and page.header("content-type").starts_with("text/html")
    expect page.body.contains("<h1>Reed papers</h1>") and page.body.contains("<p>4 folders.")
    expect page.body.contains("""
      <tbody>
      <tr><td>Letters</td><td>Box 3, folders 4–5; Box 4, folder 1</td><td>1901</td><td>3</td></tr>
      <tr><td>Maps</td><td>Box 4, folder 2</td><td>1901</td><td>1</td></tr>
      </tbody>
      """)

    expect not ["Medical", "1950", "Closed"].any(secret => page.body.contains(secret))
  })
}

test "the page links to a download that has the same rows" {
  folders = [open(3, 4), open(3, 5), restricted(3, 6), open(4, 1), open(4, 2, "Maps")]
  with_folders(folders, () => {
    expect anonymous().get("/aids/reed").body.contains(`href="/aids/reed/containers.csv"`)
    file = anonymous().get("/aids/reed/containers.csv")
    expect file.header("content-type") == "text/csv; charset=utf-8"
    expect file.header("content-disposition").contains("reed-containers.csv")
    expect csv.rows(file.body, ',') == [
      ["Title", "Location", "Dates", "Folders"],
      ["Letters", "Box 3, folders 4–5; Box 4, folder 1", "1901", "3"],
      ["Maps", "Box 4, folder 2", "1901", "1"],
    ]
  })
}

test "a draft looks like a finding aid that doesn't exist" {
  with_server(() => {
    path = each(public_paths)
    missing = anonymous().get(path)
    expect archivist().post("/staff/aids", `{"id":"reed","title":"Reed papers"}`).status() == 201
    draft = anonymous().get(path)
    expect missing.status() == 404 and draft.status() == 404 and draft.body == missing.body
  })
}

test "what staff write isn't taken for markup" {
  with_server(() => {
    _ = archivist()
      .post("/staff/aids", `{"id":"reed","title":"<b>","description":"<b>","is_published":true}`)
    odd = open(1, 1, "<b>", "<b>")
    _ = add_folders([odd, open(1, 2, "<b>"), Folder { ..odd, number: 3, title: "Maps" }])
    body = anonymous().get("/aids/reed").body
    expect not body.contains("<b>") and body.count("&lt;b&gt;") == 6
  })
}

test "titles that only look the same aren't folded, and are shown as they were sent" {
  folders: List<Folder> = [open(1, 1, "Caf\u{e9}"), open(1, 2, "Cafe\u{301}")]
  with_server(() => {
    expect add_aid("cafe").status() == 201 and add_folders(copy folders, id: "cafe").status() == 201
    both = shown("cafe")
    expect both.rows?.size == 2 and both.folders() == folders
  })
}

test "neighbors with the same dates share a line, and dates that come back get a new one" {
  with_folders([open(3, 8), open(3, 9), open(4, 1), open(4, 2, dates: "1902"), open(4, 3)], () => {
    expect shown().only_row() == Row {
      title: "Letters",
      location: "Box 3, folders 8–9; Box 4, folders 1–3",
      dates: [
        "Box 3, folders 8–9; Box 4, folder 1: 1901",
        "Box 4, folder 2: 1902",
        "Box 4, folder 3: 1901",
      ],
      count: "5",
    }
  })
}

test "a restricted folder's dates don't end a line" {
  folders = [open(1, 1), restricted(1, 2, "Letters"), open(1, 3), open(1, 4, dates: "1902")]
  with_folders(folders, () => {
    row = shown().only_row()
    expect row.count == "3"
    expect row.dates == ["Box 1, folder 1; Box 1, folder 3: 1901", "Box 1, folder 4: 1902"]
  })
}

test "70 boxes that are dated a year to a box have 70 lines" {
  with_folders(samples.boxes_by_year(70), () => {
    row = shown().only_row()
    expect row.count == "1400"
    expect row.dates == List.filled_by(70, i => "Box {1 + i}, folders 1–20: {1901 + i}")
  })
}

test "a long run is one row on the page, and rows of 250 open folders in the download" {
  with_folders(samples.boxes_by_day(), () => {
    expect page_rows().map(row => row.count) == ["1400"]
    rows = download_rows()
    expect rows.map(row => row.count) == ["250", "250", "250", "250", "250", "150"]
    expect rows.flat_map(reading.folders_in) == samples.boxes_by_day()
    expect rows[0].location.ends_with("Box 13, folders 1–10")
    expect rows[0].dates.last() == "Box 13, folder 10: 1901-09-07"
    expect rows[1].location.starts_with("Box 13, folders 11–20")
    expect rows[5].location.starts_with("Box 63, folders 11–20")
    expect rows[5].dates.last() == "Box 70, folder 20: 1904-10-31"

    expect change_folder(1, 1, `{"restriction":"Closed"}`).status() == 200
    later = download_rows()
    expect later.map(row => row.count) == ["250", "250", "250", "250", "250", "149"]
    expect later[0].location.starts_with("Box 1, folders 2–20")
    expect later[0].location.ends_with("Box 13, folders 1–11")
    expect page_total() == "1,399 folders"
  })
}

test "a run is split for its Location too, and each row shows shared dates once" {
  with_folders(samples.odd_numbered(), () => {
    expect page_rows().map(row => row.count) == ["2000"]
    rows = download_rows()
    expect rows.size == 8 and rows.all(row => row.count == "250" and row.dates == ["1901"])
    expect rows[0].location.ends_with("Box 1, folder 499")
    expect rows[1].location.starts_with("Box 1, folder 501")
  })
}

test "a run whose Dates have 32,000 bytes is one row, and with a byte more it's two" {
  folders = List.filled_by(266, i => open(1, 100 + i, dates: ["a", "b"][i % 2].repeat(100)))
  with_folders(folders + [open(1, 366, dates: "a".repeat(61))], () => {
    row = shown().only_row()
    expect row.count == "267" and row.dates.join("\n").size == 32_000

    expect change_folder(1, 366, json.object().put("dates", "a".repeat(62)).finish()).status()
      == 200
    expect download_rows().map(each => "{each.location}: {each.count}")
      == ["Box 1, folders 100–349: 250", "Box 1, folders 350–366: 17"]
  })
}
