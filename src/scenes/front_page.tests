// The lists of finding aids: the front page, and the one for staff.
import server/scenarios { anonymous }
import ../helpers/archivists { add_aid, archivist }
import ../helpers/researchers { listed_titles }
import ../main { with_server }

with scenarios

test "the front page lists published finding aids by title, and staff see drafts too" {
  with_server(() => {
    _ = add_aid("a", "Zorn papers")
    _ = add_aid("b", "de Witt papers")
    _ = add_aid("c", "Secret papers", is_published: false)
    expect anonymous().get("/").body.contains("""
      <ul>
      <li><a href='/aids/b'>de Witt papers</a></li>
      <li><a href='/aids/a'>Zorn papers</a></li>
      </ul>
      """)

    expect archivist().get("/staff/aids").text_at("aids.2.title") == "Secret papers"
  })
}

test "an accented title is listed among the others with its letter" {
  with_server(() => {
    for id, title in ["Zorn papers", "Éliot papers", "Abbot papers"] { _ = add_aid("{id}", title) }
    expect listed_titles() == ["Abbot papers", "Éliot papers", "Zorn papers"]
  })
}

test "a name is listed where a researcher would look for it, however it's written" {
  titles: List<Text> = each(
    ["Eames", "Éliot", "Evans"],
    ["García, Ana", "Garcia, Zoe"],
    ["Lewis", "Łukasz", "Mudd", "Østby", "Zorn"],
    ["O’Brien", "Oliver", "O'Neill"],
    ["Abbot", "“Hale” papers", "\"Reed\" papers", "Zorn"],
    ["Lee papers", "Lee-Smith papers", "Lee – Tate letters", "Leeds papers"],
  )

  with_server(() => {
    for id, title in titles.reversed() { _ = add_aid("{id}", title) }
    expect listed_titles() == titles
  })
}

test "the front page begins empty, and files a leading The and each digit as they're written" {
  with_server(() => {
    expect anonymous().get("/").body.contains("There are none here yet.")
    for id, title in ["Ward 2", "The Abbey papers", "Ward 10", "Baker papers"] {
      expect add_aid("{id}", title).status() == 201
    }

    expect listed_titles() == ["Baker papers", "The Abbey papers", "Ward 10", "Ward 2"]
  })
}

test "long lists of finding aids go on to another page" {
  with_server(() => {
    for i in 0..=200 {
      _ = add_aid("ms-{i.zero_pad(3)}", "Papers & maps {i.zero_pad(3)}")
    }

    first = anonymous().get("/").body
    link = (first.cut_text("rel='next' href='").1 else panic("no link")).cut('\'').0
    second = anonymous().get(link).body
    expect first.count("<li>") == 200 and second.count("<li>") == 1
    expect second.contains("/aids/ms-200") and not second.contains("rel='next'")

    next = archivist().get("/staff/aids").text_at("next")
    expect archivist().get("/staff/aids?from={next}").text_at("aids.0.id") == "ms-200"
  })
}
