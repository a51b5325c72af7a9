// Refuses a query name that a route doesn't take, or that has no value. The library would ignore
// it, so a mistyped or empty filter would get an answer about everything.
import error
import format
import url
import server/http
import server/owned

pub type Paging = owned.Wanted<1000>

// For a list that only takes `Paging`.
pub data NoFilter is http.Query {}

// Fails with 400 unless each name in the query is a field of T, and has a value.
pub fn validate<T: http.Query>(request: http.Request) { validate_against(request, names_of<T>) }

// The same for a list, which takes `Paging` as well as its filter.
pub fn validate_list<T: http.Query>(request: http.Request) {
  validate_against(request, names_of<T> + names_of<Paging>)
}

const names_of<T: http.Query>: List<Str> = format.names_of<T, http.InQuery>()

fn validate_against(request: http.Request, known: [Str]) {
  query = request.target().cut('?').1 else return
  params = url.parse_query(query)
  refuse_unknown_names(params, known)
  refuse_empty_values(params)
}

fn refuse_unknown_names(params: [url.Param], known: [Str]) {
  unknown = params.first_where(param => not known.has(param.name)) else return
  refusal = error.bad_request("this route doesn't take it", code: "unknown_name")
  fail error.with_field(refusal, unknown.name)
}

// An empty `after` asks for a list's first page.
fn refuse_empty_values(params: [url.Param]) {
  empty = params.first_where(param => param.value.is_empty() and param.name != "after") else return
  fail error.with_field(error.bad_request("it needs a value"), empty.name)
}
