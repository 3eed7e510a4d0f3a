// What the scripts here and in slow/ share. They run the built server on real sockets and files.
// PROGRAM is the server's path, and URL is where it listens.
import exec
import json { Json }
import settings
import web

// Starts the server, and waits until it says that it's ready.
pub fn start(options: exec.Start = exec.Start {}) -> exec.Child {
  program = settings.program("PROGRAM") else panic("PROGRAM isn't set")
  piped = exec.Start { ..options, output: :pipe, overrides: exec.any_environment() }
  :started(server) = exec.start(program, piped) else panic("the server didn't start")
  if Exec.stream(server, :output)?.next() is none { panic("the server didn't start") }
  server
}

pub fn stop(server: exec.Child) { _ = exec.stop(server, :term, 10s) }

pub fn kill(server: exec.Child) { _ = exec.stop(server, :kill, 0s) }

pub fn url() -> Url { settings.url("URL") else panic("URL isn't set") }

fn client_with(token: Str, timeout: Duration?) -> web.Client {
  web.Client { site: web.site(url()), auth: web.bearer_from_secret(copy token, url()), timeout }
}

data Joined is Json { token: Text }

// Returns a client for a new operator. Their receivers' clients get the same `timeout`.
pub fn sign_up(name: Str, timeout: Duration = 60s) -> web.Client {
  login = json.object().put("name", name).put("password", "a long password").finish()
  client_with(web.Client { site: web.site(url()) }.post_json<Joined>("/join", login).token, timeout)
}

// Any reply or part of one of which only the id matters.
pub data Identified is Json { id: Text }

pub fn receiver_body(pivot: Str, name: Str = "rover") -> Text {
  json.object().put("name", name).put("pivot", pivot).finish()
}

// Returns the new receiver's id.
pub fn register(operator: web.Client, pivot: Str, name: Str = "rover") -> Text {
  operator.post_json<Identified>("/receivers", receiver_body(pivot, name)).id
}

data Issued is Json { key: Text }

pub fn issue_key(operator: web.Client, id: Str) -> Text {
  operator.post_json<Issued>("/receivers/{id}/key", `{}`).key
}

// Registers a receiver, and returns its id and a client that sends its key.
pub fn add_rover(operator: web.Client, pivot: Str, name: Str = "rover") -> (Text, web.Client) {
  id = register(operator, pivot, name)
  (id, client_with(issue_key(operator, id), operator.timeout))
}

pub fn reading_body(week: Int, seconds: Int) -> Text {
  json.object().put("week", week).put("seconds", seconds).finish()
}

// Fails unless the reading is accepted.
pub fn post_reading(rover: web.Client, week: Int, seconds: Int) {
  _ = rover.post_json<Identified>("/readings", reading_body(week, seconds))
}

// For a request that may be refused or cut off, which `post_json` would fail on.
pub fn json_post(body: Str) -> web.Request {
  web.Request { method: "POST", body: :bytes("application/json", body) }
}

// Follows `next` to a list's end, in the largest pages, and returns the items under `name`. `path`
// has to have a `?`.
pub fn read_list<T: Json + Owned>(operator: web.Client, path: Url, name: Str) -> List<T> {
  var found = List<T>(), from = ""
  loop {
    page = json.parse(operator.get("{path}&limit=1000&from={from}").text())
    found.append(page.at(name).decode<List<T>>())
    from = page.at("next").opt_text() else return found
  }
}
