// The query that every list takes.
import server/http

pub type PageSize = Int where 1 <= it <= 5_000

pub const default_page_size = 500

// `from` is the previous page's `next`.
pub data PageQuery { from: Text = "", limit: PageSize = default_page_size }
pub PageQuery is http.Query
