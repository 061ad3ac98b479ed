// The routes that researchers use.
import server/http { Anyone, Request, Response }
import server/page
import server/sheets
import server/verbs { Verbs }
import ./download
import ./pages
import ./state { database }

pub fn add_routes(edit router: http.Router<Text>) {
  router.read("GET /", show_index)
  router.read("GET /aids/:id", show_page)
  router.read("GET /aids/:id/containers.csv", send_download)
}

data Cursor is http.Query { from: Text = "" }

fn show_index(_: Anyone, request: Request, cursor: Cursor) -> Response {
  aids = database.read(request, state => state.published_aids(cursor.from))
  page.html(200, pages.index(aids.items, aids.next))
}

fn show_page(_: Anyone, request: Request, id: Str) -> Response {
  database.read(request, state => {
    published = state.publication(id) else return page.html(404, pages.not_found())
    page.html(200, pages.finding_aid(id, published))
  })
}

fn send_download(_: Anyone, request: Request, id: Str) -> Response {
  database.read(request, state => {
    published = state.publication(id) else return page.html(404, pages.not_found())
    sheets.download("{id}-containers.csv", download.container_list(published))
  })
}
