stet 55 sha384:26ddffcae810c9e652173bd82c143449b901fbec22662ef3d37be99e9c436ea6b13803723d2f2c6d0cbd96cded67af8a

// All that this program may access. If its code needs more, stet check says what to add.
limits src/main.stet
  may listen on ($HOST or 127.0.0.1):($PORT or 8080)
  may read $BACKUP_SENT
  // `including` lets an operator link a subfolder to another disk, which they name in MORE_DATA.
  may edit ($DATA or data) including $MORE_DATA
  // Restricted folders and drafts are read only for staff.
  only src/staff may use src/state.State.all_folders, src/state.State.folder
  only src/staff may use src/state.State.replace_list
  only src/staff may use src/state.State.all_aids, src/state.State.aid
  // The rules in src/state.stet are proved for every change.
  nobody may use saved_state.Tx.skip_proof
