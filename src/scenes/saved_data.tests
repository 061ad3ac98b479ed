// Starting on data that an earlier run, or an earlier build, has saved.
import server/scenarios { kill, run_command, send_sigterm, start }
import ../catalog { Dates, Folder, Title }
import ../helpers/archivists { saved_folders, saved_notes, set_note }
import ../helpers/researchers { listed_titles }
import ../helpers/samples { open }
import ../helpers/setups { first_list, torn, with_folders }
import ../helpers/spreadsheets { outcome, put_sheet }
import ../main { with_files }

with scenarios

test "with DATA_THERE, the server starts on the folder that it last used, and on no missing one" {
  with_folders([open(1, 1)], () => {
    send_sigterm()
    refused = run_command("DATA_THERE=1 DATA=mistyped")
    expect refused.exit_code != 0 and refused.stderr.contains("DATA_THERE")

    start(["DATA_THERE=1"])
    expect listed_titles() == ["Reed papers"] and saved_folders() == [open(1, 1)]
  })
}

// The last build that had no notes saved this, once "reed" had the folders of `first_list`. Only
// the zeros at the end of its journal were cut off.
const data_before_notes: [(Str, [u8])] = embed "../../test/before_notes/"

fn with_data_before_notes(scene: fn()) {
  paths = data_before_notes.map(((name, _)) => "data/{name}")
  with_files(List.filled_by(paths.size, i => (paths[i][..], data_before_notes[i].1)), scene)
}

test "folders that were saved before there were notes have none, and can be given one" {
  with_data_before_notes(() => {
    expect saved_folders() == first_list()
    expect saved_notes() == ["3/8 null", "3/9 null", "4/1 null", "4/2 null"]
    expect set_note(3, 9, torn).status() == 200

    kill()
    start([])
    var wanted = first_list()
    wanted[1].note = torn
    expect saved_folders() == wanted
  })
}

test "a sheet that was downloaded before there were notes is still good" {
  with_data_before_notes(() => {
    sheet = """
      Box,Folder,Title,Dates,Restriction,Version 28e81ad6c92e9900614797f9e61100a5
      3,8,Letters,1901,,
      3,9,Letters,1901,,
      4,1,Letters,1901,,
      "4","2","Medical files","undated","'Closed until 2050",""
      """

    expect outcome(put_sheet(sheet)) == "+0 -0 ~0"
  })
}
