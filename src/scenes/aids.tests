// Adding, changing, withdrawing and removing finding aids.
import json
import tasks
import server/scenarios { anonymous, kill, power_loss, start }
import ../catalog { Folder }
import ../helpers/archivists {
  add_aid, add_folders, archivist, change_aid, remove_aid, saved_folders,
}
import ../helpers/researchers { shown }
import ../helpers/samples { open }
import ../helpers/setups { with_folders }
import ../main { with_server }

with scenarios

test "a finding aid survives a crash, and its id can't be used again" {
  with_server(() => {
    expect add_aid("reed").status() == 201
    kill()
    start([])
    expect add_aid("reed").text_at("error") == "id_taken"
  })
}

test "a bad id or title is refused by name" {
  with_server(() => {
    for id in ["", "Reed", "a/b", "..", "a".repeat(65)] {
      expect add_aid(id).text_at("field") == "id"
    }

    for title in ["", "Reed ", "a\nb", "a".repeat(501)] {
      expect add_aid("reed", title).text_at("field") == "title"
    }
  })
}

test "staff read back a finding aid as they entered and changed it, up to its limits" {
  with_server(() => {
    (id, title, description) = ("a".repeat(64), "t".repeat(500), "d\n".repeat(25_000))
    entered = json.object().put("id", id).put("title", title).put("description", description)
    expect archivist().post("/staff/aids", entered.finish()).status() == 201

    for field, longest in Map.of_pairs([("title", title), ("description", description)]) {
      too_long = json.object().put(field, longest + "x").finish()
      expect change_aid(too_long, id: id).text_at("field") == field
    }

    expect change_aid(`{"id":"reed"}`, id: id).status() == 400
    for is_published in ["false", "true"] {
      aid = archivist().get("/staff/aids/{id}")
      expect aid.text_at("id") == id and aid.text_at("title") == title
      expect aid.text_at("description") == description
      expect aid.json_at("is_published") == is_published
      expect change_aid(`{"is_published":true}`, id: id).status() == 200
    }
  })
}

test "a finding aid can be withdrawn, retitled and published again" {
  with_folders([open(1, 1)], () => {
    expect shown().has("Letters")
    expect change_aid(`{"is_published":false}`).status() == 200
    expect change_aid(`{"title":"Reed family"}`).status() == 200
    expect archivist().get("/staff/aids/reed").text_at("title") == "Reed family"
    expect not shown().has("Letters")
    expect change_aid(`{"is_published":true}`).status() == 200
    expect shown().has("Letters") and anonymous().get("/aids/reed").contains("Reed family")
  })
}

test "removing a finding aid removes its folders, and no other's" {
  with_folders([open(1, 1)], () => {
    _ = add_aid("reed-2")
    _ = add_folders([open(1, 1, "Maps")], id: "reed-2")
    expect shown().has("Letters") and not shown().has("Maps")
    expect remove_aid().status() == 204
    expect anonymous().get("/aids/reed").status() == 404
    expect add_aid("reed").status() == 201
    expect not shown().has("Letters") and anonymous().get("/aids/reed-2").contains("Maps")
  })
}

test "whatever fails, a removal or a withdrawal is saved whole or not at all" {
  folders: List<Folder> = [open(1, 1), open(1, 2), open(1, 3)]
  edits: List<(Text, Text, Text, List<Folder>?)> = [
    ("DELETE", "/staff/aids/reed/boxes/1/folders/2", "", some([open(1, 1), open(1, 3)])),
    ("PATCH", "/staff/aids/reed", `{"is_published":false}`, none),
    ("DELETE", "/staff/aids/reed", "", none),
  ]

  (method, path, body, once_saved) = each(edits)
  with_folders(folders, () => {
    expect shown().folders() == folders
    reply = simulate(() => archivist().call(method, path, body))
    was_confirmed = reply.end is :status(200) | :status(204)
    after = shown().folders()
    expect after == once_saved or (after == folders and not was_confirmed)

    power_loss()
    start([])
    expect shown().folders() == after
  })
}

test "folders that are added while their finding aid is removed don't come back with its id" {
  with_folders([open(1, 1)], () => {
    statuses = simulate(only: [], () => tasks.map_index(2, i => {
      if i == 0 { remove_aid(archivist("bo")).status() } else { add_folders([open(1, 2)]).status() }
    }))

    expect statuses == [204, 201] or statuses == [204, 404]
    expect add_aid("reed").status() == 201 and saved_folders().is_empty()
  })
}
