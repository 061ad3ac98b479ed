// Only staff change anything, and researchers learn nothing of what is hidden from them.
import server/scenarios { anonymous }
import server/two_worlds
import ../catalog { Place }
import ../helpers/archivists {
  add_aid, add_folders, archivist, change_folder, example_path, remove_folder,
}
import ../helpers/researchers { public_paths, shown }
import ../helpers/samples { open, restricted }
import ../helpers/setups { with_folders, with_notes }
import ../main { with_server }

with scenarios

test "only staff can add a finding aid" {
  with_server(() => {
    for stranger in [anonymous(), archivist("mallory")] {
      expect stranger.post("/staff/aids", `{"id":"reed","title":"Reed papers"}`).status() == 401
    }
  })
}

test "every route but the public ones refuses a stranger" {
  with_folders([restricted(1, 1)], () => {
    for_anyone = ["/", "/aids/:id", "/aids/:id/containers.csv", "/healthz"]
    routes = scenarios.served_routes().filter(((_, path)) => not for_anyone.has(path))
    expect routes.size == 11
    for (method, pattern) in routes {
      path = example_path(pattern)
      for stranger in [anonymous(), archivist("mallory")] {
        expect stranger.call(method, path, if method == "GET" { "" } else { "\{}" }).status() == 401
      }
    }
  })
}

// The rest run in two worlds, of which only one has the secret. A researcher then tries every
// route, and the test fails if they're sent anything different.
test "a researcher can't tell that a restricted folder was added" {
  two_worlds.run(with_server, worlds => {
    _ = add_aid("reed")
    _ = add_folders([open(1, 1), open(1, 2)])
    _ = worlds.secretly(owner: archivist(), outsiders: [anonymous()], () => {
      add_folders([restricted(7, 1)], Place { box: 1, number: 2 })
    })

    worlds.also_get(public_paths)
  })
}

test "a researcher who saw a folder can't tell whether it was then restricted or removed" {
  two_worlds.run(with_server, worlds => {
    _ = add_aid("reed")
    _ = add_folders([open(1, 1), open(1, 2, "Diary"), open(1, 3)])
    expect shown().has("Diary")
    _ = worlds.secretly_either(
      owner: archivist(),
      outsiders: [anonymous()],
      () => change_folder(1, 2, `{"restriction":"Closed"}`),
      () => remove_folder(1, 2),
    )

    worlds.also_get(public_paths)
  })
}

test "a researcher can't tell that a note was set, reworded or cleared" {
  (set, clear) = (`{"note":"Lost"}`, `{"note":null}`)
  (box, number, patch) = each((3, 9, set), (3, 8, set), (4, 2, set), (3, 8, clear), (4, 2, clear))
  two_worlds.run(with_notes, worlds => {
    expect shown().has("Letters")
    _ = worlds.secretly(owner: archivist(), outsiders: [anonymous()], () => {
      change_folder(box, number, patch)
    })

    worlds.also_get(public_paths)
  })
}

test "a researcher can't tell that there's a draft" {
  two_worlds.run(with_server, worlds => {
    _ = worlds.secretly(owner: archivist(), outsiders: [anonymous()], () => {
      add_aid("reed", is_published: false)
    })

    worlds.also_get(public_paths)
  })
}
