// The container list as a spreadsheet, with the same rows as the page.
import csv
import ./publication { Publication }
import ./wording

pub fn container_list(published: Publication) -> csv.Writer {
  // Dates aren't :words, which would put a ' before every span such as 1901-1905.
  var sheet = csv.Writer.for_people(',', [:words, :general, :general, :general])
  sheet.write_row(["Title", "Location", "Dates", "Folders"])
  for run in published.runs {
    // Dates can't have a line break, so the cell can be split again.
    dates = wording.date_lines(run).join("\n")
    sheet.write_row([run.title, wording.location(run), dates, "{run.folder_count()}"])
  }

  sheet
}
