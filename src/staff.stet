// The JSON routes with which staff keep the finding aids.
import error
import json { Json }
import server/http { Created, Reply, Request, Response, Staff }
import server/verbs { Verbs }
import ./catalog { Aid, AidId, Dates, Description, Folder, Number, Place, Restriction, Title }
import ./state { database }

pub fn add_routes(edit router: http.Router<Text>) {
  router.write("POST /staff/aids", add_aid)
  router.read("GET /staff/aids/:id/folders", list_folders)
  router.write("POST /staff/aids/:id/folders", add_folders)
}

data AidReply is Json { id: Text, title: Text, description: Text, is_published: Bool }

fn aid_reply(id: Str, aid: Aid) -> AidReply {
  AidReply { id, title: aid.title, description: aid.description, is_published: aid.is_published }
}

data NewAid is Json {
  id: AidId,
  title: Title,
  description: Description = "",
  is_published: Bool = false,
}

fn add_aid(caller: Staff<Text>, request: Request, new: NewAid) -> Response {
  aid = Aid { title: new.title, description: new.description, is_published: new.is_published }
  database.write(request, caller, (state, _) => {
    state.add_aid(new.id, aid)
    Created(aid_reply(new.id, aid)).respond()
  })
}

data FoldersReply is Json { folders: List<Folder> }

fn list_folders(_: Staff<Text>, request: Request, id: Str) -> Response {
  database.read(request, state => http.json_of(200, FoldersReply {
    folders: state.all_folders(id),
  }))
}

// `restriction` has to be sent even if it's null, so that no folder is opened by an oversight.
data NewFolder {
  box: Number,
  number: Number,
  title: Title,
  dates: Dates = "undated",
  restriction: Restriction??,
}

data NewFolders is Json { folders: List<NewFolder>, before: Place? }
data AddedReply is Json { added: Int }

fn add_folders(caller: Staff<Text>, request: Request, id: Str, new: NewFolders) -> Response {
  var folders = List<Folder>()
  for index, NewFolder { box, number, title, dates, restriction: sent } in new.folders {
    field = "folders[{index}].restriction"
    restriction = error.check_field(field, sent, "is needed, and is null for an open folder")
    folders.push(Folder { box, number, title, dates, restriction })
  }

  database.write(request, caller, (state, _) => {
    state.add_folders(id, folders, new.before)
    Created(AddedReply { added: folders.size }).respond()
  })
}
