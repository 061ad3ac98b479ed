// The public pages' HTML.
import markup
import ./folding { Run }
import ./publication { Publication }
import ./wording

const style: Html = embed "style.html"

// A longer list of dates starts closed, or it would take up the room that folding saves.
const max_open_date_lines = 12

// `aids` has each one's id and title, and `next` is the cursor of the next page.
pub fn index(aids: [(Text, Text)], next: Text?) -> Html {
  if aids.is_empty() {
    return document("Finding aids", "<h1>Finding aids</h1><p>There are none here yet.</p>")
  }

  items = aids.map(((id, title)) => aid_link(id, title))
  more: Html = if next is some(cursor) {
    "<p><a rel='next' href='/?from={cursor}'>More</a></p>"
  } else {
    ""
  }

  document("Finding aids", "<h1>Finding aids</h1>\n<ul>\n{items}</ul>\n{more}")
}

fn aid_link(id: Str, title: Str) -> Html { "<li><a href='/aids/{id}'>{title}</a></li>\n" }

pub fn finding_aid(id: Str, published: Publication) -> Html {
  count = published.folder_count
  noun = if count == 1 { "folder" } else { "folders" }
  rows = published.runs.map(row)
  document(published.title, """
    <h1>{published.title}</h1>
    <p class="description">{published.description}</p>
    <h2>Container list</h2>
    <p>{count.with_commas()} {noun}.
    <a href="/aids/{id}/containers.csv">Download the list (CSV)</a></p>
    <table>
    <thead><tr><th>Title</th><th>Location</th><th>Dates</th><th>Folders</th></tr></thead>
    <tbody>
    {rows}</tbody>
    </table>
    """)
}

fn row(run: Run) -> Html {
  "<tr><td>{run.title}</td><td>{wording.location(run)}</td><td>{dates(run)}</td><td>{run.folder_count()}</td></tr>\n"
}

fn dates(run: Run) -> Html {
  lines = wording.date_lines(run)
  if lines is [only] { return "{only}" }
  items = lines.map(list_item)
  is_open = lines.size <= max_open_date_lines
  "<details open={is_open}><summary>By folder</summary><ul>{items}</ul></details>"
}

fn list_item(line: Str) -> Html { "<li>{line}</li>" }

pub fn not_found() -> Html {
  document("Not found", "<h1>Not found</h1><p>No finding aid is published at this address.</p>")
}

fn document(title: Str, content: Html) -> Html {
  """
    <!doctype html>
    <html lang="en">
    <head>
    <meta charset="utf-8">
    <meta name="viewport" content="width=device-width, initial-scale=1">
    <title>{title}</title>
    {style}</head>
    <body>
    <nav><a href="/">All finding aids</a></nav>
    <main>
    {content}
    </main>
    </body>
    </html>
    """
}
