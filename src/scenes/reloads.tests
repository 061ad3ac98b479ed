// Pages and downloads are cached and compressed, and still have to show each edit at once.
import gzip
import tasks
import server/scenarios { anonymous }
import ../catalog { Folder }
import ../helpers/archivists { add_aid, change_folder, remove_aid, saved_folders }
import ../helpers/researchers { public_paths, render_count, shown }
import ../helpers/samples { open, restricted }
import ../helpers/setups { with_folders }

with scenarios

test "a restriction shows at once, and lasts until it's lifted" {
  with_folders([open(1, 1), open(1, 2), open(1, 3)], () => {
    expect shown().has("Box 1, folders 1–3")
    expect change_folder(1, 2, `{"restriction":"Closed"}`).status() == 200
    expect shown().has("Box 1, folder 1; Box 1, folder 3")
    expect change_folder(1, 2, `{"title":"Diary"}`).text_at("restriction") == "Closed"
    expect not shown().has("Diary")
    expect change_folder(1, 2, `{"restriction":null}`).status() == 200
    expect shown().has("Diary")
  })
}

fn long_list() -> List<Folder> { List.filled_by(100, i => open(1, i, "Letters {i}")) }

test "a large page or download is compressed for a client that accepts it" {
  with_folders(long_list(), () => {
    path = each(public_paths)
    plain = anonymous().get(path)
    packed = anonymous().with_header("accept-encoding", "gzip").get(path)
    expect packed.header("content-encoding") == "gzip" and plain.contains("Letters 99")
    expect packed.bytes().size < plain.bytes().size / 3
    expect gzip.decompress(packed.bytes(), 1 << 20) == plain.bytes()
  })
}

test "a reload gets 304 until what's shown changes" {
  with_folders(long_list() + [restricted(2, 1)], () => {
    path = each(public_paths)
    first = anonymous().get(path)
    expect first.header("cache-control") == "no-cache"
    reader = anonymous().with_header("if-none-match", first.header("etag"))
    expect reader.get(path).status() == 304

    expect change_folder(2, 1, `{"title":"Wills"}`).status() == 200
    expect reader.get(path).status() == 304

    expect change_folder(1, 99, `{"restriction":"Closed"}`).status() == 200
    expect reader.get(path).status() == 200 and not reader.get(path).contains("Letters 99")
  })
}

test "readers who reload during a restriction don't leave an old copy for later ones" {
  with_folders([open(1, 1), open(1, 2, "Diary")], () => {
    _ = simulate(only: [], () => tasks.map_index(4, i => {
      if i == 0 {
        expect change_folder(1, 2, `{"restriction":"Closed"}`).status() == 200
        expect not shown().has("Diary")
      } else {
        expect anonymous().get("/aids/reed").status() == 200
        expect anonymous().get("/aids/reed/containers.csv").status() == 200
      }
    }))

    expect shown().has("Letters") and not shown().has("Diary")
  })
}

test "whatever fails, the public sees a restriction if it was saved" {
  with_folders([open(1, 1), open(1, 2, "Diary")], () => {
    expect shown().has("Diary")
    reply = simulate(() => change_folder(1, 2, `{"restriction":"Closed"}`))
    is_saved = saved_folders()[1].restriction is not none
    expect is_saved or reply.end is not :status(200)
    expect shown().has("Diary") == not is_saved
  })
}

test "however many readers arrive at once after an edit, each form is rendered once" {
  with_folders([open(1, 1), open(1, 2, "Diary")], () => {
    expect shown().has("Diary")
    expect change_folder(1, 2, `{"restriction":"Closed"}`).status() == 200
    before = render_count()
    _ = simulate(only: [], () => tasks.map_index(4, _ => { expect not shown().has("Diary") }))
    expect render_count() == before + 2
  })
}

test "readers who arrive among edits cause at most a render for each, and miss none that's saved" {
  with_folders([open(1, 1), open(1, 2, "Diary"), open(1, 3, "Wills")], () => {
    path = each(public_paths)
    _ = simulate(only: [], () => tasks.map_index(7, i => {
      if i < 2 {
        expect change_folder(1, 2 + i, `{"restriction":"Closed"}`).status() == 200
        reply = anonymous().get(path)
        expect reply.contains("Letters") and not reply.contains(["Diary", "Wills"][i])
      } else {
        expect anonymous().get(path).contains("Letters")
      }
    }))

    expect render_count() <= 3  // one for the list as it began, and one for each edit
  })
}

test "work on a draft doesn't cause a published finding aid to be rendered again" {
  with_folders([open(1, 1)], () => {
    expect shown().has("Letters") and render_count() == 2
    expect add_aid("hale", is_published: false).status() == 201
    expect shown().has("Letters")
    expect render_count() == 2
  })
}

test "a page that's rendered while its finding aid is removed doesn't come back with its id" {
  with_folders([open(1, 1, "Diary")], () => {
    _ = simulate(only: [], () => tasks.map_index(4, i => {
      if i == 0 {
        expect remove_aid().status() == 204
        expect anonymous().get("/aids/reed").status() == 404
        expect add_aid("reed").status() == 201
        expect not shown().has("Diary")
      } else {
        expect anonymous().get("/aids/reed").status() is 200 | 404
      }
    }))

    expect shown().folders() == some([])
  })
}
