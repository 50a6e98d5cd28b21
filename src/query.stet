// Reads a query for a route that mustn't answer a misspelled question. The server library ignores a
// query's unknown names, which suits the other routes, since links add their own.
import error
import format
import url
import server/http { Later, Request }

const names<T: http.Query>: List<Str> = format.names_of<T, http.InQuery>()

// A name that isn't one of T's fields gets the same refusal as it would in a body.
pub fn read_strictly<T: http.Query + http.Input>(request: Request, query: Later<T>) -> T {
  (_, sent) = request.target().cut('?')
  for param in url.parse_query(sent else "") {
    if not names<T>.has(param.name) {
      unknown = error.bad_request("isn't a known field", code: "unknown_name")
      fail error.with_field(unknown, param.name)
    }
  }

  query.read()
}
