// Publishes an archive's finding aids. NOTES.md lists what must always hold.
//
// staff.stet saves what archivists enter in state.stet. For public.stet, publication.stet drops the
// restricted folders, folding.stet folds the rest, and pages.stet or download.stet writes them out.
// sheet.stet writes a whole list for staff, sheet_reader.stet reads it back, and upload.stet says
// whether it may be saved, and what it would change.

import cores
import error
import settings
import system
import server/auth
import server/compression
import server/config
import server/http
import server/saved_state
import server/slots
import ./public
import ./render_cache
import ./staff
import ./state { database }

const staff_role = 1

spec fn is_public(route: Str) -> Bool {
  route is "GET /" | "GET /aids/:id" | "GET /aids/:id/containers.csv" | "GET /healthz"
}

fn add_routes(edit router: http.Router<Text>) {
  // Every route needs an archivist's token, but for the public ones, which save nothing.
  claim before http.Router.adds(_, route, _) {
    route.entry is :staff or (is_public(route.text) and not route.writes)
  }

  public.add_routes(edit router)
  staff.add_routes(edit router)
  router.health("/healthz", () => true)
}

fn sign_in(staff_tokens: config.Tokens, request: http.SignInRequest) -> auth.SignIn<Text> {
  auth.by_proof(auth.verify_token(request.bearer(), staff_tokens), staff_role)
}

// Every request passes through this on its way to its route. It keeps the library's usual order of
// refusals, and before any write it refuses unknown options and has the cache give way to the
// archive. Those are done here so that no route, even one that's added later, can leave them out.
data BeforeEachWrite {}

BeforeEachWrite is http.Order<Text> {
  fn answer(self, edit arrived: http.Arrived<Text>, steps: http.OrderSteps<Text>) -> http.Response {
    arrived.require_path()
    route = arrived.require_route()
    if route.writes {
      arrived.require_caller()  // A stranger gets 401, whatever they send.
      staff.check_options("{route.method} {arrived.pattern(route)}", arrived.request())
      render_cache.fit_to_memory()
    }

    arrived.run(steps, route)
  }
}

// Researchers get a page at an unknown address. Every other refusal is in JSON.
fn refuse(request: http.Request, failure: error.Error) -> http.Response {
  is_unknown = http.refusal_of(failure) is some(:no_route | :bad_path)
  is_for_staff = request.path == "/staff" or request.path.starts_with("/staff/")
  if is_unknown and request.method is "GET" | "HEAD" and not is_for_staff {
    return public.not_found()
  }

  http.coded_errors(request, failure)
}

fn main() {
  system.private_file_modes()  // so that this machine's other users can't read what it saves
  host = settings.host("HOST") else "127.0.0.1"
  port = settings.port("PORT") else 8080
  staff_tokens = config.tokens_from_env("STAFF_TOKENS")
  http_config = http.Config { staff_role, logged_params: ["id"] }

  // Check the settings first, since opening the data may upgrade it, and that can't be undone.
  http_config.validate(host)
  with saved_state.Store = database.open(),
      render_cache.Rendered = render_cache.new(),
      slots.Slots = slots.SlotTable.new() {
    cores.each(config.core_count(port), _ => {
      http.serve(
        host,
        port,
        http_config,
        request => sign_in(staff_tokens, request),
        refuse,
        add_routes,
        store: database.upkeep(),
        order: compression.Gzipped(BeforeEachWrite {}),
      )
    })
  }
}
