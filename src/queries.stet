// Refuses what a route would otherwise ignore in its query string. The library passes over a
// parameter that no input reads, and takes an empty one as left out.
import error
import format
import url
import server/http
import ./fields { Paging }

fn parameters(request: http.Request) -> List<url.Param> {
  (_, query) = request.target().cut('?')
  url.parse_query(query else "")
}

pub fn refuse_any(request: http.Request) {
  error.check(
    parameters(request).is_empty(),
    "a write takes its fields in the body, and none in the address",
    code: "unknown_parameter",
  )
}

fn check(request: http.Request, filters: [Str], paging: [Str]) {
  for parameter in parameters(request) {
    if filters.has(parameter.name) {
      error.check(not parameter.value.is_empty(), "a filter is empty", code: "empty_filter")
    } else if not paging.has(parameter.name) {
      fail error.bad_request("this route doesn't take that parameter", code: "unknown_parameter")
    }
  }
}

const names_in<Q: http.Query>: List<Str> = format.names_of<Q, http.InQuery>()

// A handler that takes this is sent no parameters but the filter's.
pub type Only<Filter: http.Query> {}

pub Only<Filter: http.Query> is http.Input {
  source = :request

  fn read(request: http.Request, _name: Str) -> Only<Filter> {
    check(request, names_in<Filter>, [])
    Only {}
  }
}

// The same for a list, which also takes a page's.
pub type OnlyPaged<Filter: http.Query> {}

pub OnlyPaged<Filter: http.Query> is http.Input {
  source = :request

  fn read(request: http.Request, _name: Str) -> OnlyPaged<Filter> {
    check(request, names_in<Filter>, names_in<Paging>)
    OnlyPaged {}
  }
}

pub data NoFilter is http.Query {}
