// A write is refused if its query has an option that its route doesn't take.
import json
import server/scenarios { Reply, anonymous }
import ../catalog { Folder }
import ../helpers/archivists { Batch, archivist, example_path, saved_folders }
import ../helpers/samples { open, restricted }
import ../helpers/setups { with_folders }
import ../helpers/spreadsheets { edited, put_sheet, sheet_of }
import ../main { with_server }

with scenarios

test "a mistaken preview is refused, and saves nothing" {
  folders: List<Folder> = [open(1, 1), open(1, 2, "Diary"), restricted(1, 3, "Wills")]
  with_folders(folders, () => {
    sent = edited(sheet_of(), "1,2,Diary,1901", "")
    for (by, status) in [(archivist(), 400), (anonymous(), 401)] {
      for query in ["?preveiw=true", "?Preview=true", "?preview=true&x=1"] {
        expect put_sheet(sent, query, by: by).status() == status
      }

      box = "/staff/aids/reed/boxes/1"
      expect by.delete("{box}/folders/1?preview=true").status() == status
      expect by.patch("{box}/folders/3?preview=true", `{"restriction":null}`).status() == status
      expect by.delete("/staff/aids/reed?preview=true").status() == status
    }

    expect saved_folders() == folders
    expect anonymous().get("/aids/reed?utm_source=mail").status() == 200
  })
}

test "the first unknown option is refused before the finding aid or the body is looked at" {
  with_server(() => {
    reply = archivist().patch("/staff/aids/nope?b=1&a=2", `{`)
    expect reply.status() == 400 and reply.text_at("field") == "b"
  })
}

// Sends a route a request that it would accept, but for the query.
fn call_route(method: Str, pattern: Str, query: Str) -> Reply {
  path = example_path(pattern) + query
  match "{method} {pattern}" {
    "PUT /staff/aids/:id/folders.csv" => put_sheet(sheet_of() + "2,1,Maps", query)
    "POST /staff/aids" => archivist().post(path, `{"id":"hale","title":"Hale papers"}`)
    "POST /staff/aids/:id/folders" =>
      archivist().post(path, json.encode(Batch { folders: [open(2, 1)] }))
    else => archivist().call(method, path, if method == "PATCH" { `{"title":"Maps"}` } else { "" })
  }
}

test "every write refuses an option that it doesn't take, and every read ignores one" (
  drawn: Text,
) {
  with_folders([open(1, 1)], () => {
    aids = archivist().get("/staff/aids").body
    for (method, pattern) in scenarios.served_routes() {
      taken: List<Text> = match "{method} {pattern}" {
        "PUT /staff/aids/:id/folders.csv" => ["preview", "lift"]
        "GET /" | "GET /staff/aids" => ["from"]
        else => []
      }

      for name in [drawn, "preview", "lift", "from", "id", "Preview", "preview ", "lift[]"] {
        if taken.has(name) or name.is_empty() { continue }
        for query in ["?{name.percent_encode()}=true", "?&{name.percent_encode()}"] {
          reply = call_route(method, pattern, query)
          if method == "GET" {
            expect reply.status() == 200
          } else {
            expect reply.status() == 400 and reply.text_at("field") == name
          }
        }
      }
    }

    expect archivist().get("/staff/aids").body == aids and saved_folders() == [open(1, 1)]
  })
}
