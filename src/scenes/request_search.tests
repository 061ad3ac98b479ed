// A search for requests that the other scenes didn't think of.
import server/access_test { Customer }
import server/request_search
import server/scenarios
import ../helpers/archivists { add_aid, add_folders, archivist, change_folder, remove_folder }
import ../helpers/samples { open, restricted }
import ../helpers/spreadsheets { put_sheet }
import ../main { with_server }

with scenarios

fn set_up_collection(name: Str) -> Customer {
  _ = add_aid(name)
  _ = add_folders([open(1, 1), restricted(1, 2), open(1, 3)], id: name)
  _ = change_folder(1, 3, `{"title":"Maps","note":"Torn"}`, id: name)

  // This list is left empty, so that the search can send its sheet again.
  _ = add_aid("{name}-2")
  _ = put_sheet("Box,Folder,Title,Dates,Restriction\n1,1,Wills", id: "{name}-2")
  _ = remove_folder(1, 1, "{name}-2")
  Customer { people: [archivist("ann"), archivist("bo")] }
}

// This sends thousands of generated requests, and fails if one breaks a rule in state.stet, causes
// a panic or gets a 500.
test "no sequence of requests breaks a rule" (seed: request_search.Seed) {
  request_search.run(with_server, seed, set_up_collection)
}
