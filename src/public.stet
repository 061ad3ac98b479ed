// The routes that researchers use.
import codec
import error
import sha256
import server/compression { Precompressed }
import server/http { Anyone, Request, Response }
import server/page
import server/saved_state
import server/sheets
import server/slots
import server/verbs { Verbs }
import ./catalog { without_notes }
import ./download
import ./pages
import ./paging { Cursor }
import ./publication { Publication, only_open }
import ./render_cache { Rendered }
import ./state { State, database }

pub fn add_routes(edit router: http.Router<Text>) {
  router.read("GET /", show_index)

  // The largest list takes about a second to render.
  router.with(http.Options { cpu: 5s }, group => {
    group.read("GET /aids/:id", show_page)
    group.read("GET /aids/:id/containers.csv", send_download)
  })
}

fn show_index(_: Anyone, request: Request, cursor: Cursor) -> Response {
  aids = database.read(request, state => state.published_aids(cursor.from))
  page.html(200, pages.index(aids.items, aids.next))
}

pub type Form = web_page | spreadsheet

fn show_page(_: Anyone, request: Request, id: Str) -> Response { serve(request, id, :web_page) }

fn send_download(_: Anyone, request: Request, id: Str) -> Response {
  serve(request, id, :spreadsheet)
}

pub fn not_found() -> Response { page.html(404, pages.not_found()) }

fn serve(request: Request, id: Str, form: Form) -> Response {
  response = current_response(request, id, form) else return not_found()
  response.response_for(request)
}

// Returns one that has every edit that was saved before the call, or none if the finding aid isn't
// published.
fn current_response(request: Request, id: Str, form: Form) -> Frozen<Precompressed>? {
  (key, stamp) = ("{form.name}/{id}", try database.state().published_stamp(id))
  if Rendered.get(key, stamp) is some(kept) { return kept }

  // Readers who miss it take turns, so the first renders it and the rest find it kept. The
  // request's own time limit ends the wait.
  slots.run_when_free(key, () => 1, forever, () => {
    Rendered.get(key, stamp) else render_and_keep(request, id, form, key)
  }) else fail error.unavailable("gave up waiting for a finding aid to be rendered")
}

fn render_and_keep(request: Request, id: Str, form: Form, key: Str) -> Frozen<Precompressed>? {
  // The stamp and the folders have to come from the same moment's state.
  current = database.state()
  stamp = try current.published_stamp(id)
  (response, size) = try saved_state.read(request, current, state => response_from(state, id, form))
  render_cache.fit_to_memory(size)
  Rendered.put(key, stamp, response, size)
  response
}

// It mustn't fail, since the proof below wouldn't see what a refusal gave away.
fn response_from(state: State, id: Str, form: Form) -> (Frozen<Precompressed>, Size)?
    fails nothing {
  // A draft gets no response of its own, just as if there were no such finding aid.
  claim (result is none) == (state.published_aid(id) is none)

  state.publication(id).map(published => render(id, published, form))
}

// A page or a download, with all its headers, depends only on that finding aid and its open
// folders. So it says nothing of restricted folders, or of any other finding aid.
pub proof fn hidden_data_changes_no_response(one: State, other: State, id: Str, form: Form) {
  require one.published_aid(id) == other.published_aid(id)
  require only_open(one.saved_list(id)) == only_open(other.saved_list(id))
  claim identical(response_from(one, id, form), response_from(other, id, form))
}

// Nor does it say anything of notes, whether they're on open folders or restricted ones.
pub proof fn notes_change_no_response(one: State, other: State, id: Str, form: Form) {
  require one.published_aid(id) == other.published_aid(id)
  require without_notes(one.saved_list(id)) == without_notes(other.saved_list(id))
  claim identical(response_from(one, id, form), response_from(other, id, form))

  if one.published_aid(id) is some(aid) and one.saved_list(id).size <= Size.max_items() {
    publication.notes_leave_no_trace(aid, one.saved_list(id), other.saved_list(id))
  }
}

// Also returns the size of the plain body.
fn render(id: Str, published: Publication, form: Form) -> (Frozen<Precompressed>, Size) {
  response = match form {
    :web_page => page.html(200, pages.finding_aid(id, published))
    :spreadsheet => sheets.download("{id}-containers.csv", download.container_list(published))
  }

  // The tag comes from the body, so it doesn't give away an edit to a restricted folder. It's weak
  // since a response with a strong one isn't compressed.
  body = response.bytes() else panic("a page or a sheet is in memory")
  etag = http.Version { tag: codec.hex(sha256.sha256(body)), weak: true }.etag()

  // A browser may keep a copy, but has to ask before showing it, so that a restriction holds at
  // once.
  tagged = response.header("etag", etag).header("cache-control", "no-cache")
  (Frozen.of(Precompressed(tagged)), body.size)
}
