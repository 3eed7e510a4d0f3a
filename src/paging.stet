// The query that asks for one page of a list.
import server/http

pub type PageSize = Int where 1 <= it <= 1_000

pub const usual_size = 100

// `from` is the previous page's `next`.
pub data PageQuery { from: Text = "", limit: PageSize = usual_size }
pub PageQuery is http.Query
