// The query that every list takes.
import server/http

pub type PageSize = Int where 1 <= it <= 5_000

// `from` is the previous page's `next`.
pub data PageQuery { from: Text = "", limit: PageSize = 500 }
pub PageQuery is http.Query
