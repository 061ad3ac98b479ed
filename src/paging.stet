// Lists of finding aids are sent a page at a time, to researchers and staff alike.
import server/http

pub const aids_per_page = 200

// `from` is the previous page's `next`, or empty for the first page.
pub data Cursor is http.Query { from: Text = "" }
