// The routes that researchers use.
import server/http { Anyone, Request, Response }
import server/page
import server/verbs { Verbs }
import ./pages
import ./state { database }

pub fn add_routes(edit router: http.Router<Text>) { router.read("GET /aids/:id", show_page) }

fn show_page(_: Anyone, request: Request, id: Str) -> Response {
  database.read(request, state => {
    published = state.publication(id) else return page.html(404, pages.not_found())
    page.html(200, pages.finding_aid(published))
  })
}
