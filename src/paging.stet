// The query that every list takes. `from` is the `next` of the page before, if there was one.
import server/http

type PageSize = Int where 1 <= it <= 200
pub data PageQuery is http.Query { from: Text = "", limit: PageSize = 50 }
