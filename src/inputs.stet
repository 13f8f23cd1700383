// The library ignores a query's unknown names, and the body of a route that doesn't read one. Few
// writes here can be undone, so each takes these inputs, which refuse what it would have ignored.
import error
import json { Json }
import url
import server/http { Request }

fn query_names(request: Request) -> List<Text> {
  query = request.target().cut('?').1 else ""
  url.parse_query(query).map(param => param.name)
}

pub data NoQuery {}

pub NoQuery is http.Input {
  source = :query

  fn read(request: Request, _name: Str) -> NoQuery {
    if not query_names(request).is_empty() {
      fail error.bad_request("This route takes no query, and has no preview.", code: "unknown_name")
    }

    NoQuery {}
  }
}

// With `?preview=true`, the authority sees the notice that it would publish, and nothing is saved.
pub data Mode { preview: Bool }

data ModeQuery is http.Query { preview: Bool = false }

pub Mode is http.Input {
  source = :query

  fn read(request: Request, _name: Str) -> Mode {
    if query_names(request).any(name => name != "preview") {
      fail error.bad_request("The query can only have preview.", code: "unknown_name")
    }

    Mode { preview: request.any_sent().read<ModeQuery>().preview }
  }
}

// An empty body, or `{}`.
pub data NoBody {}

data NoFields is Json {}

pub NoBody is http.Input {
  source = :body

  fn read(request: Request, _name: Str) -> NoBody {
    sent = request.any_sent()
    if not sent.body().is_empty() { _ = sent.json_strict<NoFields>() }
    NoBody {}
  }
}
