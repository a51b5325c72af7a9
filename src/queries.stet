// Refuses a query name that a route doesn't take, or that has no value. The library would ignore
// it, so a mistyped or empty filter would get an answer about everything.
import error
import format
import url
import server/http
import server/owned

pub type Paging = owned.Wanted<1000>

// For a list that only takes `Paging`.
pub data NoFilter is http.Query {}

// Fails with 400 unless each name in the query is a field of T, and has a value.
pub fn check_names<T: http.Query>(request: http.Request) { refuse_others(request, names_of<T>) }

// The same for a list, which takes `Paging` as well as its filter.
pub fn check_list_names<T: http.Query>(request: http.Request) {
  refuse_others(request, names_of<T> + names_of<Paging>)
}

const names_of<T: http.Query>: List<Str> = format.names_of<T, http.InQuery>()

fn refuse_others(request: http.Request, taken: [Str]) {
  query = request.target().cut('?').1 else return
  params = url.parse_query(query)
  for param in params {
    if not taken.has(param.name) {
      refusal = error.bad_request("this route doesn't take it", code: "unknown_name")
      fail error.with_field(refusal, param.name)
    }
  }

  // An empty `after` asks for a list's first page.
  if params.first_where(param => param.value.is_empty() and param.name != "after") is some(empty) {
    fail error.with_field(error.bad_request("it needs a value"), empty.name)
  }
}
