// What the public may see of a finding aid. Pages and downloads are made from this alone.
import ./catalog { Aid, Description, Folder, Title, without_notes }
import ./folding { Expanded, Listed, Run, expand }

pub type Publication {
  pub readonly title: Title,
  pub readonly description: Description,
  pub readonly runs: List<Run>,
  pub readonly folder_count: Int,
}
  claim @folder_count == expand(@runs).size
  // No two of its runs could have been written as one.
  claim every i in 1..@runs.size { @runs[i - 1].title != @runs[i].title }

pub spec fn as_shown(folder: Folder) -> Expanded {
  Expanded { box: folder.box, number: folder.number, title: folder.title, dates: folder.dates }
}

pub spec fn only_open(folders: [Folder]) -> [Folder] {
  folders.filter(folder => folder.restriction is none)
}

// Restricted folders are dropped before the rest are folded, so they can't even split a run.
pub fn of(aid: Aid, folders: [Folder]) -> Publication {
  claim expand(result.runs) == only_open(folders).map(folder => as_shown(folder))
  claim result.title == aid.title and result.description == aid.description

  listed = listed_folders(folders)
  Publication {
    title: aid.title,
    description: aid.description,
    runs: folding.fold(listed),
    folder_count: listed.size,
  }
}

fn listed_folders(folders: [Folder]) -> List<Listed> {
  folders.filter(folder => folder.restriction is none).map(folder => Listed {
    box: folder.box,
    number: folder.number,
    title: folder.title,
    dates: folder.dates,
  })
}

// Two lists that differ only in their notes are published alike.
pub proof fn notes_leave_no_trace(aid: Aid, one: List<Folder>, other: List<Folder>) {
  require without_notes(one) == without_notes(other)
  claim identical(of(aid, one), of(aid, other))

  listed_without_notes(one)
  listed_without_notes(other)  // So `fold` is given the same folders for both.
}

proof fn listed_without_notes(folders: List<Folder>) {
  claim listed_folders(folders) == only_open(without_notes(folders)).map(folder => Listed {
    box: folder.box,
    number: folder.number,
    title: folder.title,
    dates: folder.dates,
  })
}
