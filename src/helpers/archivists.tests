// The JSON requests that staff send. Each is from Ann and about the finding aid "reed", unless it's
// given another `by` or `id`.
import json { Json }
import server/scenarios { Reply, TestClient, as_user }
import ../catalog { Folder, Place }
import ../main { token_of }

// The server knows "ann" and "bo". Any other name is a stranger with a wrong token.
pub fn archivist(name: Str = "ann") -> TestClient {
  as_user(name).with_header("authorization", "Bearer {token_of(name)}")
}

pub fn add_aid(id: Str, title: Str = "Reed papers", is_published: Bool = true) -> Reply {
  body = json.object().put("id", id).put("title", title).put("is_published", is_published)
  archivist().post("/staff/aids", body.finish())
}

pub fn change_aid(patch: Str, by: TestClient = archivist(), id: Str = "reed") -> Reply {
  by.patch("/staff/aids/{id}", patch)
}

pub fn remove_aid(by: TestClient = archivist(), id: Str = "reed") -> Reply {
  by.delete("/staff/aids/{id}")
}

pub data Batch is Json { folders: List<Folder>, before: Place? = none }

pub fn add_folders(
  take folders: List<Folder>,
  before: Place? = none,
  by: TestClient = archivist(),
  id: Str = "reed",
) -> Reply {
  post_folders(json.encode(Batch { folders, before }), by, id)
}

// This is for a body that a Batch can't express.
pub fn post_folders(body: Str, by: TestClient = archivist(), id: Str = "reed") -> Reply {
  by.post("/staff/aids/{id}/folders", body)
}

pub fn change_folder(
  box: Int,
  number: Int,
  patch: Str,
  by: TestClient = archivist(),
  id: Str = "reed",
) -> Reply {
  by.patch("/staff/aids/{id}/boxes/{box}/folders/{number}", patch)
}

pub fn set_note(
  box: Int,
  number: Int,
  note: Str,
  by: TestClient = archivist(),
  id: Str = "reed",
) -> Reply {
  change_folder(box, number, json.object().put("note", note).finish(), by, id)
}

pub fn remove_folder(box: Int, number: Int, id: Str = "reed") -> Reply {
  archivist().delete("/staff/aids/{id}/boxes/{box}/folders/{number}")
}

pub fn list_folders(id: Str = "reed") -> Reply { archivist().get("/staff/aids/{id}/folders") }

pub fn saved_folders(id: Str = "reed") -> List<Folder> {
  reply = list_folders(id)
  expect reply.status() == 200
  json.decode<Batch>(reply.body).folders
}

// Each folder's place and note, as in "3/8 Torn" or "3/9 null". It fails if `note` is left out.
pub fn saved_notes(id: Str = "reed") -> List<Text> {
  list = list_folders(id)
  List.filled_by(Size(list.int_at("folders.size")), i => {
    note = json.decode<Text?>(list.json_at("folders.{i}.note"))
    "{list.int_at("folders.{i}.box")}/{list.int_at("folders.{i}.number")} {note else "null"}"
  })
}

// The path of a route, for "reed" and its box 1, folder 1.
pub fn example_path(pattern: Str) -> Text {
  pattern.replace(":id", "reed").replace(":box", "1").replace(":number", "1")
}
