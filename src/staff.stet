// The routes with which staff keep the finding aids.
import error
import format
import json { Json }
import url
import server/http { Created, Reply, Request, Response, Staff }
import server/sheets
import server/verbs { Verbs }
import ./catalog { Aid, AidId, Dates, Description, Folder, Note, Number, Place, Restriction, Title }
import ./paging { Cursor }
import ./sheet
import ./sheet_reader { Problem }
import ./state { database }
import ./upload

// This is the only write that takes options.
const upload_route = "PUT /staff/aids/:id/folders.csv"

data UploadOptions is http.Query { preview: Bool = false, lift: Int = 0 }

const upload_option_names: List<Str> = format.names_of<UploadOptions, http.InQuery>()

// Fails if a write has an option that its route doesn't take. The library would ignore it, and so
// save what was meant as a preview.
pub fn check_options(route: Str, request: Request) {
  query = request.target().cut('?').1 else return
  for option in url.parse_query(query) {
    if not (route == upload_route and upload_option_names.has(option.name)) {
      refusal = error.bad_request("isn't an option of this route, so nothing was saved")
      fail error.with_field(refusal, option.name)
    }
  }
}

pub fn add_routes(edit router: http.Router<Text>) {
  router.read("GET /staff/aids", list_aids)
  router.write("POST /staff/aids", add_aid)
  router.read("GET /staff/aids/:id", show_aid)
  router.write("PATCH /staff/aids/:id", change_aid)
  router.read("GET /staff/aids/:id/folders", list_folders)
  router.write("PATCH /staff/aids/:id/boxes/:box/folders/:number", change_folder)
  router.write("DELETE /staff/aids/:id/boxes/:box/folders/:number", remove_folder)

  // These may move or remove all of a list's folders in one change.
  router.with(http.Options { cpu: 3s }, group => {
    group.write("POST /staff/aids/:id/folders", add_folders)
    group.write("DELETE /staff/aids/:id", remove_aid)
  })

  router.with(http.Options { cpu: 5s }, group => {
    group.read("GET /staff/aids/:id/folders.csv", send_sheet)

    // The largest list's sheet is about 53 MB. The memory is for a sheet of that size with
    // millions of short rows, which are all checked for repeats before it's refused as too long.
    group.with(http.Options { max_body: 60_000_000, memory: 512 << 20 }, large => {
      large.write(upload_route, take_sheet)
    })
  })
}

data AidReply is Json { id: Text, title: Text, description: Text, is_published: Bool }

fn aid_reply(id: Str, aid: Aid) -> AidReply {
  AidReply { id, title: aid.title, description: aid.description, is_published: aid.is_published }
}

data AidsReply { aids: List<AidReply>, next: Text? }
AidsReply is Json { writes_null = true }

fn list_aids(_: Staff<Text>, request: Request, cursor: Cursor) -> AidsReply {
  page = database.read(request, state => state.all_aids(cursor.from))
  AidsReply { aids: page.items.map(((id, aid)) => aid_reply(id, aid)), next: page.next }
}

data NewAid is Json {
  id: AidId,
  title: Title,
  description: Description = "",
  is_published: Bool = false,
}

fn add_aid(caller: Staff<Text>, request: Request, new: NewAid) -> Response {
  aid = Aid { title: new.title, description: new.description, is_published: new.is_published }
  database.write(request, caller, (state, _) => {
    state.add_aid(new.id, aid)
    Created(aid_reply(new.id, aid)).respond()
  })
}

fn show_aid(_: Staff<Text>, request: Request, id: Str) -> AidReply {
  database.read(request, state => aid_reply(id, state.aid(id)))
}

fn change_aid(caller: Staff<Text>, request: Request, id: Str, patch: http.Patch<Aid>) -> Response {
  database.write(request, caller, (state, _) => {
    // allow(mass-assignment): an Aid holds only what staff enter
    aid = patch.applied_to(state.aid(id))
    state.replace_aid(id, aid)
    http.json_of(200, aid_reply(id, aid))
  })
}

fn remove_aid(caller: Staff<Text>, request: Request, id: Str) -> Response {
  database.write(request, caller, (state, _) => {
    state.remove_aid(id)
    http.empty(204)
  })
}

data FoldersReply is Json { folders: List<Folder> }

fn list_folders(_: Staff<Text>, request: Request, id: Str) -> Response {
  database.read(request, state => http.json_of(200, FoldersReply {
    folders: state.all_folders(id),
  }))
}

// `restriction` has to be sent even if it's null, so that no folder is opened by an oversight.
data NewFolder {
  box: Number,
  number: Number,
  title: Title,
  dates: Dates = "undated",
  restriction: Restriction??,
  note: Note? = none,
}

data NewFolders is Json { folders: List<NewFolder>, before: Place? }
data AddedReply is Json { added: Int }

fn add_folders(caller: Staff<Text>, request: Request, id: Str, new: NewFolders) -> Response {
  var folders = List<Folder>()
  for index, NewFolder { box, number, title, dates, restriction: sent, note } in new.folders {
    field = "folders[{index}].restriction"
    restriction = error.check_field(field, sent, "is needed, and is null for an open folder")
    folders.push(Folder { box, number, title, dates, restriction, note })
  }

  database.write(request, caller, (state, _) => {
    state.add_folders(id, folders, new.before)
    Created(AddedReply { added: folders.size }).respond()
  })
}

// No route replaces a whole folder, since an edit that began from an old copy could then undo a
// colleague's restriction. A sheet can replace a list because it says which copy it began from.
fn change_folder(
  caller: Staff<Text>,
  request: Request,
  id: Str,
  box: Number,
  number: Number,
  patch: http.Patch<Folder>,
) -> Response {
  place = Place { box, number }
  database.write(request, caller, (state, _) => {
    // allow(mass-assignment): a Folder holds only what staff enter
    folder = patch.applied_to(state.folder(id, place))
    state.replace_folder(id, place, folder)
    http.json_of(200, folder)
  })
}

fn remove_folder(
  caller: Staff<Text>,
  request: Request,
  id: Str,
  box: Number,
  number: Number,
) -> Response {
  database.write(request, caller, (state, _) => {
    state.remove_folder(id, Place { box, number })
    http.empty(204)
  })
}

fn send_sheet(_: Staff<Text>, request: Request, id: Str) -> Response {
  database.read(request, state => {
    sheets.download("{id}-folders.csv", sheet.write(id, state.all_folders(id)))
  })
}

data BadSheetReply is Json { error: Text, message: Text, problems: List<Problem> }

fn take_sheet(
  caller: Staff<Text>,
  request: Request,
  id: Str,
  options: UploadOptions,
  body: http.Body,
) -> Response {
  _ = database.read(request, state => state.aid(id))  // A 404 comes before the sheet's problems.
  if request.media_type() != "text/csv" { fail error.new(415, "a sheet must be sent as text/csv") }

  sent = match request.compute(() => sheet_reader.read(body.bytes)) {
    :good(found) => found
    :bad(problems) => return bad_sheet(problems)
    :too_many_folders => fail catalog.list_full()
  }

  // A preview isn't a write, so it doesn't use up the upload's idempotency key.
  if options.preview {
    return database.read(request, state => {
      http.json_of(200, upload.preview(id, state.all_folders(id), sent))
    })
  }

  database.write(request, caller, (state, _) => {
    http.json_of(200, state.replace_list(id, sent, options.lift))
  })
}

fn bad_sheet(take problems: List<Problem>) -> Response {
  message = "the sheet has problems, and nothing was saved"
  http.json(400, json.encode(BadSheetReply { error: "bad_sheet", message, problems }))
}
