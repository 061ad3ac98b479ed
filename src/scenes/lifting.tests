// An upload has to confirm the restrictions that it lifts, and the titles that it reveals.
import server/scenarios
import ../catalog { Folder, Title }
import ../helpers/archivists { add_aid, add_folders, archivist, change_aid, saved_folders }
import ../helpers/researchers { page_total, shown }
import ../helpers/samples { open, restricted }
import ../helpers/setups { first_list, with_folders, with_sheet }
import ../helpers/spreadsheets { edited, outcome, put_sheet, sheet_of }
import ../main { with_server }

with scenarios

test "a restriction is lifted only if the upload says how many it lifts" {
  (from, to, changes, total) = each(
    ("'Closed until 2050", "", "+0 -0 ~1 lifted 4/2", "4 folders"),
    (
      `"4","2","Medical files","undated","'Closed until 2050","",""`,
      "",
      "+0 -1 ~0 lifted 4/2",
      "3 folders",
    ),
  )

  with_sheet(sheet => {
    expect outcome(put_sheet(sheet, "?lift=1")) == "409 lifts_restrictions"
    sent = edited(sheet, from, to)
    for query in ["?preview=true", "?preview=true&lift=1", "?preview=true&lift=2"] {
      expect outcome(put_sheet(sent, query)) == changes
    }

    for query in ["", "?lift=0", "?lift=2", "?preview=false"] {
      expect outcome(put_sheet(sent, query)) == "409 lifts_restrictions"
    }

    expect saved_folders() == first_list()
    expect outcome(put_sheet(sent, "?lift=1")) == changes
    expect page_total() == total
  })
}

test "a sheet that moves a restricted title to an open row has to be confirmed" {
  medical: Title = "Medical files of J. Doe"
  with_folders([open(1, 1), open(1, 2, "Diary"), restricted(1, 3, medical)], () => {
    sent = edited(edited(sheet_of(), medical, "Diary"), "1,2,Diary", "1,2,{medical}")
    expect outcome(put_sheet(sent)) == "409 lifts_restrictions"
    expect shown().has("Diary") and not shown().has(medical)

    changes = `{"added":0,"removed":0,"changed":2,"lifted":[],`
      + `"revealed":[{"box":1,"number":2,"title":"Medical files of J. Doe"}]}`
    expect put_sheet(sent, "?preview=true").body == changes
    expect put_sheet(sent, "?lift=1").body == changes
    expect shown().has(medical)
  })
}

test "lift counts the lifted and the revealed together, and a title that's open needs none" {
  with_folders(List.filled_by(3, i => restricted(1, 1 + i, "Case files")), () => {
    lines = sheet_of().lines().map(line => Text(line))
    sent = [lines[0], "1,1,Case files,1950", lines[2], lines[3], "2,1,Case files,1901"].join("\n")
    changes = "+1 -0 ~1 lifted 1/1 revealed 2/1 Case files"
    expect outcome(put_sheet(sent, "?preview=true")) == changes
    for query in ["", "?lift=1", "?lift=3"] {
      expect outcome(put_sheet(sent, query)) == "409 lifts_restrictions"
    }

    expect put_sheet(sent).text_at("message")
      == "the sheet lifts 1 restrictions and reveals 1 titles, and ?lift= has to confirm the total"
    expect not shown().has("Case files")
    expect outcome(put_sheet(sent, "?lift=2")) == changes
    expect outcome(put_sheet(sheet_of() + "2,2,Case files,1901")) == "+1 -0 ~0"
  })
}

test "a title that a draft reveals has to be confirmed too" {
  with_server(() => {
    expect add_aid("doe").status() == 201
    expect add_folders([Folder { ..open(1, 1, "Wills"), restriction: "Closed" }], id: "doe")
        .status()
      == 201
    expect page_total("doe") == "0 folders" and shown("doe").folders() == some([])

    expect change_aid(`{"is_published":false}`, id: "doe").status() == 200
    sent = sheet_of("doe") + "1,2,Wills,1901"
    expect put_sheet(sent, "?preview=true", "doe").body
      == `{"added":1,"removed":0,"changed":0,"lifted":[],`
        + `"revealed":[{"box":1,"number":2,"title":"Wills"}]}`
    expect outcome(put_sheet(sent, id: "doe")) == "409 lifts_restrictions"
    expect outcome(put_sheet(sent, "?lift=1", "doe")) == "+1 -0 ~0 revealed 1/2 Wills"
  })
}

test "an upload whose reply is too long to keep is still done only once" {
  title = Title("x".repeat(500))
  with_server(() => {
    expect add_aid("long").status() == 201
    expect add_folders([Folder { ..open(1, 1, title), restriction: "Closed" }], id: "long").status()
      == 201

    sent = sheet_of("long") + List.filled_by(3_000, i => "2,{i + 1},{title},1901\n").join("")
    ann = archivist().with_header("idempotency-key", "sheet")
    first = put_sheet(sent, "?lift=3000", "long", ann)
    expect first.status() == 200 and first.int_at("revealed.size") == 3_000
    expect outcome(put_sheet(sent, "?lift=3000", "long", ann)) == "409 already_done"
    expect saved_folders("long").size == 3_001
  })
}
