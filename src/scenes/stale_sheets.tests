// A sheet is refused if it could undo a change that was made since its download.
import tasks
import server/scenarios { kill, start }
import ../helpers/archivists {
  add_aid, add_folders, archivist, change_aid, change_folder, remove_aid, saved_folders, set_note,
}
import ../helpers/researchers { shown }
import ../helpers/samples { open }
import ../helpers/setups { first_list, first_sheet, with_folders, with_notes, with_sheet }
import ../helpers/spreadsheets {
  edited, outcome, put_sheet, sheet_of, without_note_column, without_row,
}

with scenarios

test "a sheet can't undo a colleague's restriction" {
  with_sheet(sheet => {
    expect change_folder(3, 8, `{"restriction":"Closed"}`, archivist("bo")).status() == 200
    expect outcome(put_sheet(sheet, each("", "?lift=1", "?preview=true"))) == "409 stale_sheet"
    expect shown().folders() == some([open(3, 9), open(4, 1)])
  })
}

test "a sheet is stale once a colleague has set, reworded or cleared a note" {
  with_notes(() => {
    sheet = sheet_of()
    (number, patch) = each((9, `{"note":"Lost"}`), (8, `{"note":"Lost"}`), (8, `{"note":null}`))
    expect change_folder(3, number, patch, archivist("bo")).status() == 200
    before = saved_folders()
    for sent in [sheet, without_row(sheet, 3, number)] {
      expect outcome(put_sheet(sent)) == "409 stale_sheet"
    }

    expect saved_folders() == before
  })
}

test "a sheet outlasts a new description and a restart" {
  with_sheet(sheet => {
    expect change_aid(`{"description":"New"}`, archivist("bo")).status() == 200
    kill()
    start([])
    expect outcome(put_sheet(sheet)) == "+0 -0 ~0"
  })
}

test "a stale sheet is good again once its finding aid is added again with the same list" {
  with_folders([open(1, 1)], () => {
    sheet = sheet_of()
    expect change_folder(1, 1, `{"dates":"1902"}`).status() == 200
    expect outcome(put_sheet(sheet)) == "409 stale_sheet"

    expect remove_aid().status() == 204 and add_aid("reed").status() == 201
    expect add_folders([open(1, 1)]).status() == 201
    expect outcome(put_sheet(sheet)) == "+0 -0 ~0"
  })
}

test "another finding aid takes a sheet only without its version" {
  with_sheet(sheet => {
    expect add_aid("hale", is_published: false).status() == 201
    expect outcome(put_sheet(sheet, id: "hale")) == "409 stale_sheet"
    unversioned = sheet.lines().map(line => Text(line.cut_last(',').0)).join("\n")
    expect outcome(put_sheet(unversioned, id: "hale")) == "+4 -0 ~0"

    // The two lists are now the same.
    expect outcome(put_sheet(sheet, id: "hale")) == "409 stale_sheet"
  })
}

test "a stale sheet is told why, and before its lift is looked at" {
  with_notes(() => {
    (sheet, reason) = each(
      (
        edited(sheet_of(), "Version ", "Version 0"),
        "the sheet is from another finding aid, or the list has changed since",
      ),
      (Text(first_sheet), "a sheet with no version is only taken by a list with no folders"),
      (
        without_note_column(sheet_of()),
        "a sheet with no Note column is only taken by a list with no notes",
      ),
    )

    expect put_sheet(sheet, "?lift=9").text_at("message") == reason
  })
}

test "of two copies of a sheet that are uploaded at once, one is saved and the other is stale" {
  with_sheet(sheet => {
    statuses = simulate(only: [], () => tasks.map_index(2, i => {
      sent = edited(sheet, "3,{8 + i},Letters", "3,{8 + i},Diaries")
      outcome(put_sheet(sent, by: archivist(["ann", "bo"][i])))
    }))

    expect statuses.sorted() == ["+0 -0 ~1", "409 stale_sheet"]
    var wanted = first_list()
    wanted[if statuses[0] == "409 stale_sheet" { 1 } else { 0 }].title = "Diaries"
    expect saved_folders() == wanted
  })
}

test "an upload doesn't undo a restriction that's made at the same time" {
  with_sheet(sheet => {
    sent = edited(sheet, "3,9,Letters", "3,9,Diaries")
    statuses = simulate(only: [], () => tasks.map_index(2, i => {
      if i == 0 { return put_sheet(sent).status() }
      change_folder(3, 8, `{"restriction":"Closed"}`, archivist("bo")).status()
    }))

    expect statuses == [200, 200] or statuses == [409, 200]
    var wanted = first_list()
    wanted[0].restriction = "Closed"
    if statuses[0] == 200 { wanted[1].title = "Diaries" }
    expect saved_folders() == wanted
  })
}

test "an upload doesn't undo a note that's set at the same time" {
  with_notes(() => {
    sent = edited(sheet_of(), "3,8,Letters", "3,8,Diaries")
    var wanted = saved_folders()
    statuses = simulate(only: [], () => tasks.map_index(2, i => {
      if i == 0 {
        put_sheet(sent).status()
      } else {
        set_note(3, 8, "Lost", archivist("bo")).status()
      }
    }))

    expect statuses == [200, 200] or statuses == [409, 200]
    wanted[0].note = "Lost"
    if statuses[0] == 200 { wanted[0].title = "Diaries" }
    expect saved_folders() == wanted
  })
}
