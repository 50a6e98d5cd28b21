// The query of a route that returns a list in pages.
import server/http

pub type PageSize = Int where 1 <= it <= 100

pub const default_page_size: PageSize = 50

// `cursor` is the `next` of the page before.
pub data Wanted is http.Query { cursor: Text = "", limit: PageSize = default_page_size }
