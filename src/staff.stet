// The JSON routes with which staff keep the finding aids.
import json { Json }
import server/http { Created, Reply, Request, Response, Staff }
import server/verbs { Verbs }
import ./catalog { Aid, AidId, Description, Title }
import ./state { database }

pub fn add_routes(edit router: http.Router<Text>) { router.write("POST /staff/aids", add_aid) }

data AidReply is Json { id: Text, title: Text, description: Text, is_published: Bool }

fn aid_reply(id: Str, aid: Aid) -> AidReply {
  AidReply { id, title: aid.title, description: aid.description, is_published: aid.is_published }
}

data NewAid is Json {
  id: AidId,
  title: Title,
  description: Description = "",
  is_published: Bool = false,
}

fn add_aid(caller: Staff<Text>, request: Request, new: NewAid) -> Response {
  aid = Aid { title: new.title, description: new.description, is_published: new.is_published }
  database.write(request, caller, (state, _) => {
    state.add_aid(new.id, aid)
    Created(aid_reply(new.id, aid)).respond()
  })
}
