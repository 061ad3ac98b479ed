// Downloading a list as a sheet, and replacing it with one.
import csv
import server/scenarios { anonymous }
import ../catalog { Dates, Folder, Note, Title }
import ../helpers/archivists { archivist, change_aid, saved_folders }
import ../helpers/researchers { page_rows, shown }
import ../helpers/samples { open, restricted }
import ../helpers/setups { first_list, first_sheet, with_folders, with_sheet }
import ../helpers/spreadsheets { edited, outcome, problems_with, put_sheet, sheet_of }

with scenarios

test "staff download every folder as a sheet, even from a draft" {
  with_folders([open(4, 1), restricted(3, 6), open(3, 4, "May 1950")], () => {
    expect change_aid(`{"is_published":false}`).status() == 200
    file = archivist().get("/staff/aids/reed/folders.csv")
    expect file.header("content-type") == "text/csv; charset=utf-8"
    expect file.header("content-disposition").contains("reed-folders.csv")
    expect file.body.starts_with("\u{feff}Box,Folder,Title,Dates,Restriction,Note,Version ")
    expect csv.rows(file.body, ',')[1..] == [
      ["4", "1", "Letters", "1901", "", "", ""],
      ["3", "6", "Medical files", "1950", "'Closed until 2050", "", ""],
      ["3", "4", "'May 1950", "1901", "", "", ""],
    ]

    expect archivist().get("/staff/aids/hale/folders.csv").status() == 404
  })
}

test "a sheet with no version fills an empty list, and only once" {
  with_sheet(_ => {
    row = shown().only_row()
    expect row.count == "3" and row.location == "Box 3, folders 8–9; Box 4, folder 1"
    expect outcome(put_sheet(first_sheet)) == "409 stale_sheet"
    expect put_sheet(first_sheet, by: anonymous()).status() == 401
    expect anonymous().get("/staff/aids/reed/folders.csv").status() == 401
    expect saved_folders() == first_list()
  })
}

fn page_lines() -> List<Text> { page_rows().map(row => "{row.title}: {row.location}") }

test "an edited sheet replaces the list, and its preview has the same reply but saves nothing" {
  with_sheet(sheet => {
    retitled = edited(sheet, "3,9,Letters", "3,9,Diaries")
    sent = edited(retitled, "3,8,Letters,1901,,", "5,1,Letters,1902")
    ann = archivist().with_header("idempotency-key", "sheet")
    expect outcome(put_sheet(sent, "?preview=true", by: ann)) == "+1 -1 ~1"
    expect page_lines() == ["Letters: Box 3, folders 8–9; Box 4, folder 1"]

    expect outcome(put_sheet(sent, by: ann)) == "+1 -1 ~1"
    expect page_lines()
      == ["Letters: Box 5, folder 1", "Diaries: Box 3, folder 9", "Letters: Box 4, folder 1"]
  })
}

test "text that a spreadsheet would run or change comes back exactly" {
  titles: List<Title> = [
    "=1+1",
    "'=1+1",
    "'Tis the season",
    "007",
    "May 1950",
    "a,-b",
    `Café "Noir"`,
  ]
  dates: List<Dates> = ["1901-02", "March 1950", "'49"]
  folders = List.filled_by(7, i => open(1, i, titles[i], dates[i % 3]))
  with_folders(folders, () => {
    sheet = sheet_of()
    cells = csv.rows(sheet, ',').flat_map(row => row)
    expect ["'=1+1", "'007", "'May 1950", "'1901-02", "'March 1950"].all(cell => cells.has(cell))
    expect outcome(put_sheet(sheet)) == "+0 -0 ~0" and saved_folders() == folders

    expect outcome(put_sheet(sheet + "2,1,'Tis the season,1901")) == "+1 -0 ~0"
    expect saved_folders() == folders + [open(2, 1, "'Tis the season")]
  })
}

test "a bad sheet is refused with its problems, and nothing is saved" {
  folders: List<Folder> = each([], [restricted(9, 9)])
  with_folders(folders, () => {
    headings = "Box,Folder,Title,Dates,Restriction"
    rows = "1,1,Letters,1901,\n3a,2,Letters,1901,\n\n1,3,,1901,\n1,1,Diaries,1902,\n"
    expect problems_with("{headings}\n{rows}") == [`3 "Box"`, `5 "Title"`, `6 "Folder"`]
    expect problems_with("Box,Folder,Title,Dates\n") == [`1 "Restriction"`]
    expect problems_with("{headings},Notes\n") == [`1 "Notes"`]
    expect problems_with("{headings}\n1,1,Letters,,,Torn\n") == ["2 null"]
    expect problems_with(headings + "\n3a,1,Letters".repeat(150)).size == 100
    expect saved_folders() == folders
  })
}

test "an upload needs a finding aid, the type text/csv and options that can be read" {
  with_folders([], () => {
    expect put_sheet(each(first_sheet, "Notes"), id: "hale").status() == 404
    expect archivist().put("/staff/aids/reed/folders.csv", first_sheet, :form).status() == 415
    for query in ["?preview=maybe", "?preview=", "?preview", "?lift=all"] {
      expect put_sheet(first_sheet, query).status() == 400
    }

    expect saved_folders().is_empty()
  })
}

test "whatever fails, a sheet is saved whole or not at all, and a retry gets the first reply" {
  with_folders([open(1, 1), open(1, 2)], () => {
    ann = archivist().with_header("idempotency-key", "sheet")
    sent = edited(sheet_of(), "1,1,Letters", "2,1,Maps") + "1,1,Wills,1901"
    whole: List<Folder> = [open(2, 1, "Maps"), open(1, 2), open(1, 1, "Wills")]
    reply = simulate(() => put_sheet(sent, by: ann))
    saved = saved_folders()
    expect saved == whole or (saved == [open(1, 1), open(1, 2)] and reply.end is not :status(200))
    expect outcome(put_sheet(sent, by: ann)) == "+1 -0 ~1"
    expect saved_folders() == whole
  })
}
