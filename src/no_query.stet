// An input for routes where ignoring a field in the URL, as the library would, could do harm.
import error
import server/http

// Refuses any query parameter. Take it before the body, so that a caller who put a required field
// in the URL is told where it goes.
pub type NoQuery {}

pub NoQuery is http.Input {
  source = :query

  fn read(request: http.Request, _name: Str) -> NoQuery {
    if request.target().cut('?').1 is some(query)
        and query.split('&').any(each => not each.is_empty()) {
      fail error.bad_request("This takes no query parameters. Its fields go in the body.")
    }

    NoQuery {}
  }
}
