// The query string of every route that returns a list.
import server/http

pub type PageSize = Int where 1 <= it <= 200

// `from` is the previous page's `next`.
pub data PageQuery is http.Query { from: Text = "", limit: PageSize = 50 }
