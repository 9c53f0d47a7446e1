// What the routes that list rows have in common.
import server/http

pub type PageSize = Int where 1 <= it <= 200

// `from` is the previous page's `next`.
pub data WantedPage is http.Query { from: Text = "", limit: PageSize = 50 }
