// The archives that scenes begin with. Each has one published finding aid, whose id is "reed".
import ../catalog { Folder, Note }
import ../main { with_server }
import ./archivists { add_aid, add_folders, post_folders }
import ./samples { open, restricted }
import ./spreadsheets { put_sheet, sheet_of }

// Runs `scene` once "reed" has these folders.
pub fn with_folders(folders: [Folder], scene: fn()) {
  with_server(() => {
    expect add_aid("reed").status() == 201
    expect add_folders(copy folders).status() == 201
    scene()
  })
}

pub const first_sheet = """
  Title,BOX,Folder,Restriction,Dates
  Letters ,3,8,,1901
  Letters,3,9,,1901
  ,,,,
  Letters,4,1,,1901
  Medical files,4,2,Closed until 2050
  """

// The folders of `first_sheet`.
pub fn first_list() -> List<Folder> {
  [open(3, 8), open(3, 9), open(4, 1), Folder { ..restricted(4, 2), dates: "undated" }]
}

// Runs `scene` once "reed" has been filled from `first_sheet`, and gives it a new download.
pub fn with_sheet(scene: fn(Text)) {
  with_folders([], () => {
    expect put_sheet(first_sheet).body
      == `{"added":4,"removed":0,"changed":0,"lifted":[],"revealed":[]}`
    scene(sheet_of())
  })
}

pub const torn: Note = "Torn, so fetch it on a board"

// Runs `scene` once "reed" has the folders of `first_list`, of which the first and last have notes.
pub fn with_notes(scene: fn()) {
  with_folders([], () => {
    body = """
      \{"folders": [
        \{"box": 3, "number": 8, "title": "Letters", "dates": "1901", "restriction": null,
          "note": "{torn}"},
        \{"box": 3, "number": 9, "title": "Letters", "dates": "1901", "restriction": null},
        \{"box": 4, "number": 1, "title": "Letters", "dates": "1901", "restriction": null,
          "note": null},
        \{"box": 4, "number": 2, "title": "Medical files", "restriction": "Closed until 2050",
          "note": "Ask the donor"}]}
      """

    expect post_folders(body).status() == 201
    scene()
  })
}
