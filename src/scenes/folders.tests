// Adding, changing and removing folders in JSON.
import json
import tasks
import server/scenarios
import ../catalog { Folder, Place }
import ../helpers/archivists {
  Batch, add_folders, archivist, change_folder, post_folders, remove_folder, saved_folders,
}
import ../helpers/reading
import ../helpers/researchers { page_rows, shown }
import ../helpers/samples { open }
import ../helpers/setups { with_folders }

with scenarios

test "folders stay in the order given, and more can be put in among them" {
  with_folders([open(9, 1), open(1, 1), open(1, 4)], () => {
    expect add_folders([open(1, 2), open(1, 3)], Place { box: 1, number: 4 }).int_at("added") == 2
    expect add_folders([open(2, 1)]).status() == 201
    expect saved_folders().map(folder => "{folder.box}/{folder.number}").join(" ")
      == "9/1 1/1 1/2 1/3 1/4 2/1"
  })
}

test "a refused batch saves none of its folders" {
  with_folders([open(1, 1)], () => {
    expect add_folders([open(1, 2), open(1, 1)], Place { box: 1, number: 1 }).text_at("message")
      == "box 1, folder 1 would be listed twice"
    expect add_folders([open(1, 2), open(1, 2)]).text_at("error") == "folder_taken"
    expect add_folders([open(1, 2)], Place { box: 7, number: 7 }).text_at("field") == "before"
    expect add_folders([], id: "hale").status() == 404
    expect saved_folders() == [open(1, 1)]
  })
}

test "a request may have up to 2 MB" {
  with_folders([], () => {
    for (padding, status) in [(2_100_000, 413), (1_990_000, 201)] {
      body = json.encode(Batch { folders: [open(1, 1)] }) + " ".repeat(padding)
      expect post_folders(body).status() == status
    }
  })
}

test "a folder has to say whether it's restricted" {
  with_folders([], () => {
    for rest in ["", `,"restriction":""`, `,"restriction":null,"restricted":true`] {
      body = `{"folders":[{"box":1,"number":1,"title":"Letters"` + rest + "}]}"
      expect post_folders(body).status() == 400
    }

    body = `{"folders":[{"box":1,"number":1,"title":"Letters","restriction":null}]}`
    expect post_folders(body).status() == 201
    expect saved_folders() == [open(1, 1, dates: "undated")]
  })
}

test "a folder can be renumbered or removed, and the others keep their order" {
  with_folders([open(1, 1), open(1, 9), open(1, 3), open(1, 4)], () => {
    expect change_folder(1, 9, `{"number":3}`).text_at("error") == "folder_taken"
    expect change_folder(1, 9, `{"number":2}`).status() == 200
    expect change_folder(1, 9, `{"number":2}`).status() == 404
    expect shown().has("Box 1, folders 1–4")
    expect remove_folder(1, 3).status() == 204
    expect remove_folder(1, 3).status() == 404
    expect shown().has("Box 1, folders 1–2; Box 1, folder 4")
    expect add_folders([open(1, 3)], Place { box: 1, number: 4 }).status() == 201
    expect add_folders([open(1, 5)]).status() == 201
    expect shown().has("Box 1, folders 1–5")
  })
}

// A folder's fields as JSON, each with values that are just inside its limits and just outside.
fn field_limits() -> List<(Text, List<Text>, List<Text>)> {
  numbers: (List<Text>, List<Text>) = (["0", "999999"], ["-1", "1000000", "1.5", `"3a"`, "null"])
  not_lines: List<Text> = ["", " a", "a ", "a\nb"].map(text => json.quote(text))
  (long_dates, long_line, long_note) = ("x".repeat(100), "x".repeat(500), "é".repeat(100))
  [
    ("box", numbers.0, numbers.1),
    ("number", numbers.0, numbers.1),
    ("title", [json.quote(long_line)], not_lines + [json.quote(long_line + "x")]),
    ("dates", [json.quote(long_dates)], not_lines + [json.quote(long_dates + "x")]),
    ("restriction", [json.quote(long_line)], not_lines + [json.quote(long_line + "x")]),
    ("note", [`"x"`, json.quote(long_note)], not_lines + [json.quote(long_note + "x"), "5"]),
  ]
}

// Expects the list to have just this folder, which is in JSON, and empties it.
fn expect_only_then_remove(wanted: Str?) {
  saved = saved_folders()
  expect saved.size <= 1 and saved.first().map(folder => json.encode(folder)) == wanted
  for Folder { box, number, .. } in saved { expect remove_folder(box, number).status() == 204 }
}

test "a folder has the same limits whether it's added or changed" {
  with_folders([], () => {
    (field, allowed, refused) = each(field_limits())
    usual = json.encode(open(1, 1))
    for value in allowed + refused {
      old_member = "\"{field}\":{json.parse(usual).at(field).json()}"
      folder = usual.replace(old_member, "\"{field}\":{value}")
      added = post_folders("\{\"folders\":[{folder}]}")
      expect added.status() == if allowed.has(value) { 201 } else { 400 }
      expect_only_then_remove(if allowed.has(value) { folder } else { none })

      expect add_folders([open(1, 1)]).status() == 201
      changed = change_folder(1, 1, "\{\"{field}\":{value}}")
      expect changed.status() == if allowed.has(value) { 200 } else { 400 }
      expect_only_then_remove(if allowed.has(value) { folder } else { usual })
    }
  })
}

test "a line that's refused is told its limit" {
  with_folders([open(1, 1)], () => {
    for (field, limit) in [("title", 500), ("dates", 100), ("restriction", 500), ("note", 200)] {
      message = change_folder(1, 1, json.object().put(field, "").finish()).text_at("message")
      expect message.ends_with("must be one line of 1 to {limit} bytes, with no outer spaces")
    }
  })
}

test "when two archivists add the same folder at once, one batch is saved, and whole" {
  with_folders([], () => {
    batches: List<List<Folder>> = [[open(1, 1), open(1, 2)], [open(2, 1), open(1, 2)]]
    statuses = simulate(only: [], () => tasks.map_index(2, i => {
      add_folders(batches[i], by: archivist(["ann", "bo"][i])).status()
    }))

    expect statuses.sorted() == [201, 409]
    expect saved_folders() == batches[if statuses[0] == 201 { 0 } else { 1 }]
  })
}

test "batches that go ahead of the same folder at once are all kept, and readers see each whole" {
  with_folders([open(1, 1), open(1, 2)], () => {
    (maps, wills) =
      (List.filled_by(3, i => open(2, i, "Maps")), List.filled_by(3, i => open(3, i, "Wills")))
    between: List<List<Folder>> = [[], maps, wills, maps + wills, wills + maps]
    lists = between.map(added => [open(1, 1)] + added + [open(1, 2)])
    _ = simulate(only: [], () => tasks.map_index(3, i => {
      if i == 2 {
        expect lists.has(reading.expanded(page_rows()))
      } else {
        batch = if i == 0 { maps } else { wills }
        expect add_folders(batch, Place { box: 1, number: 2 }, archivist(["ann", "bo"][i])).status()
          == 201
      }
    }))

    expect lists[3..].has(saved_folders()) and shown().folders() == saved_folders()
  })
}

test "an edit doesn't undo a restriction that's made at the same time" {
  with_folders([open(1, 1)], () => {
    patches = [`{"restriction":"Closed"}`, `{"title":"Diary"}`]
    statuses = simulate(only: [], () => tasks.map_index(2, i => {
      change_folder(1, 1, patches[i], archivist(["ann", "bo"][i])).status()
    }))

    expect statuses == [200, 200]
    expect saved_folders() == [Folder { ..open(1, 1, "Diary"), restriction: "Closed" }]
  })
}

// This runs many times, each with a different fault: a crash, a power loss, a full disk or a failed
// sync, at each write and sync in turn.
test "whatever fails, a batch is saved whole or not at all, and a retry saves it once" {
  with_folders([open(1, 3)], () => {
    ann = archivist().with_header("idempotency-key", "batch")
    (batch, before) = ([open(1, 1), open(1, 2)], Place { box: 1, number: 3 })
    whole: List<Folder> = [open(1, 1), open(1, 2), open(1, 3)]
    reply = simulate(() => add_folders(batch, before, ann))
    saved = saved_folders()
    expect saved == whole or (saved == [open(1, 3)] and reply.end is not :status(201))
    expect add_folders(batch, before, ann).status() == 201
    expect saved_folders() == whole
  })
}
