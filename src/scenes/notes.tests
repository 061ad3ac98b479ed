// Notes on folders, in JSON and in sheets. stale_sheets.tests and access.tests have more.
import csv
import json
import server/scenarios { anonymous, kill, start }
import ../catalog { Folder, Note }
import ../helpers/archivists {
  Batch, change_folder, post_folders, remove_folder, saved_folders, saved_notes, set_note,
}
import ../helpers/researchers { page_total, public_paths, shown }
import ../helpers/samples { open }
import ../helpers/setups { first_list, torn, with_folders, with_notes }
import ../helpers/spreadsheets {
  edited, outcome, problems_with, put_sheet, sheet_of, without_note_column, without_row,
}

with scenarios

test "staff see the notes of open and restricted folders, and researchers don't" {
  with_notes(() => {
    expect saved_notes() == ["3/8 {torn}", "3/9 null", "4/1 null", "4/2 Ask the donor"]
    row = shown().only_row()
    expect row.count == "3" and row.location == "Box 3, folders 8–9; Box 4, folder 1"
    expect not shown().has("Torn") and not shown().has("donor")
  })
}

test "setting a note changes nothing else, and a reload still gets 304" {
  with_notes(() => {
    path = each(public_paths)
    first = anonymous().get(path)
    var wanted = saved_folders()
    wanted[1].note = "With the conservator"

    reply = set_note(3, 9, "With the conservator")
    expect reply.status() == 200 and json.decode<Folder>(reply.body) == wanted[1]
    expect anonymous().get(path).bytes() == first.bytes()
    expect anonymous().with_header("if-none-match", first.header("etag")).get(path).status() == 304
    expect set_note(3, 9, "Lost", by: anonymous()).status() == 401
    expect saved_folders() == wanted
  })
}

test "a folder keeps its note through other changes, even to its box or number" {
  with_notes(() => {
    expect set_note(3, 9, "With the conservator").status() == 200
    expect change_folder(3, 9, `{"number":10}`).text_at("note") == "With the conservator"
    expect shown().only_row().location == "Box 3, folder 8; Box 3, folder 10; Box 4, folder 1"

    patch = `{"box":5,"title":"Maps","dates":"1902","restriction":"Closed"}`
    expect change_folder(3, 10, patch).text_at("note") == "With the conservator"
    expect saved_notes()[1] == "5/10 With the conservator"
  })
}

test "clearing a note leaves its folder restricted" {
  with_notes(() => {
    reply = change_folder(4, 2, `{"note":null}`)
    expect reply.json_at("note") == "null" and reply.text_at("restriction") == "Closed until 2050"
    expect saved_folders()[3] == first_list()[3]
    expect page_total() == "3 folders"
  })
}

test "a bad note is refused, and nothing in its request is saved" {
  with_notes(() => {
    expect set_note(4, 1, "é".repeat(100)).text_at("note") == "é".repeat(100)
    before = saved_folders()
    for note in ["x".repeat(201), "", " Torn", "a\nb"].map(text => json.quote(text)) + ["5"] {
      refusal = change_folder(4, 1, "\{\"title\":\"Maps\",\"note\":{note}}")
      expect refusal.status() == 400 and refusal.text_at("field") == "note"
    }

    batch = json.encode(Batch { folders: [open(5, 1), Folder { ..open(5, 2), note: torn }] })
    expect post_folders(edited(batch, torn, "")).status() == 400
    expect saved_folders() == before
  })
}

test "a note goes with its folder, and the others outlast a restart" {
  with_notes(() => {
    expect set_note(3, 9, "With the conservator").status() == 200
    expect change_folder(3, 9, `{"number":10}`).status() == 200
    expect change_folder(4, 2, `{"note":null}`).status() == 200
    expect set_note(4, 1, "é".repeat(100)).status() == 200

    expect remove_folder(3, 8).status() == 204
    again = `{"folders":[{"box":3,"number":8,"title":"Letters","restriction":null}]}`
    expect post_folders(again).status() == 201
    kill()
    start([])
    expect saved_notes()
      == ["3/10 With the conservator", "4/1 {"é".repeat(100)}", "4/2 null", "3/8 null"]
  })
}

test "a sheet has the notes, and one that's uploaded untouched keeps them" {
  with_notes(() => {
    (sheet, before) = (sheet_of(), saved_folders())
    expect csv.rows(sheet, ',').map(row => row[5]) == ["Note", torn, "", "", "Ask the donor"]
    expect outcome(put_sheet(sheet, each("", "?preview=true"))) == "+0 -0 ~0"
    expect saved_folders() == before
  })
}

test "each folder gets its row's note, whatever was at its box and number" {
  with_notes(() => {
    sent = sheet_of().lines()[0]
      + "\n4,2,Wills,,,Ask the donor\n5,8,Maps,,,Lost\n3,9,Letters,1901,,Torn\n3,8,Letters,1901"
    for query in ["?preview=true", "?lift=1"] {
      expect outcome(put_sheet(sent, query)) == "+1 -1 ~3 lifted 4/2"
    }

    expect saved_notes() == ["4/2 Ask the donor", "5/8 Lost", "3/9 Torn", "3/8 null"]
  })
}

test "a folder that a sheet leaves out loses its note for good" {
  with_notes(() => {
    expect put_sheet(without_row(sheet_of(), 3, 8)).int_at("removed") == 1
    expect put_sheet(sheet_of() + "3,8,Letters,1901").int_at("added") == 1
    expect saved_notes().filter(line => not line.ends_with(" null")) == ["4/2 Ask the donor"]
  })
}

const cracked: Note = "Cracked, so don't fetch"

fn glass_list() -> List<Folder> {
  [
    open(1, 1, "Deeds"),
    Folder { ..open(1, 2, "Glass negatives"), note: cracked },
    open(1, 3, "Maps"),
  ]
}

test "a note moves with its row when a sheet changes its number or its box" {
  with_folders(glass_list(), () => {
    moved_up = edited(sheet_of(), "1,3,Maps", "1,4,Maps")
    sent = edited(moved_up, "1,2,Glass", "1,2,Diaries,1901\r\n1,3,Glass")
    expect outcome(put_sheet(sent)) == "+1 -0 ~2"
    expect saved_notes() == ["1/1 null", "1/2 null", "1/3 {cracked}", "1/4 null"]

    expect outcome(put_sheet(edited(sheet_of(), "1,3,Glass", "7,3,Glass"))) == "+1 -1 ~0"
    expect saved_notes() == ["1/1 null", "1/2 null", "7/3 {cracked}", "1/4 null"]
  })
}

test "a sheet may clear a note, and may leave out the Note column only once there are none" {
  with_folders(glass_list(), () => {
    bodies = public_paths.map(path => anonymous().get(path).body)
    too_long = edited(sheet_of(), "Deeds,1901,,", "Deeds,1901,,{"x".repeat(201)}")
    expect problems_with(too_long) == [`2 "Note"`]
    for query in ["", "?preview=true"] {
      expect outcome(put_sheet(without_note_column(sheet_of()), query)) == "409 stale_sheet"
    }

    expect saved_folders() == glass_list()
    expect outcome(put_sheet(edited(sheet_of(), cracked, ""))) == "+0 -0 ~1"
    expect saved_notes() == ["1/1 null", "1/2 null", "1/3 null"]
    expect public_paths.map(path => anonymous().get(path).body) == bodies
    expect outcome(put_sheet(without_note_column(sheet_of()))) == "+0 -0 ~0"
  })
}
