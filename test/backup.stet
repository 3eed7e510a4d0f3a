// Takes a backup of the built server's data and restores it, with the commands in README.md.
// PROGRAM is the server's path, and URL is where it listens.
import exec
import io
import json { Json }
import settings
import tasks
import web

data Joined is Json { token: Text }
data Created is Json { id: Text }
data Issued is Json { key: Text }
data NewReading is Json { week: Int, seconds: Int }

const readme: [u8] = embed "../README.md"

// Runs the line of README.md that has this text, and returns whether it succeeded.
fn run_step(text: Str) -> Bool {
  lines = readme.utf8()?.lines() else panic("README.md is text")
  step = lines.first_where(line => line.contains(text)) else panic("README.md lacks a step")
  exec.run(exec.any_shell("sh", step)).output_if_ok() is not none
}

// Starts the server on this folder, and waits until it says that it's ready.
fn start(folder: Literal) -> exec.Child {
  program = settings.program("PROGRAM") else panic("PROGRAM isn't set")
  options = exec.Start {
    output: :pipe,
    settings: [exec.EnvVar { name: "DATA", value: "{folder}" }],
    overrides: exec.any_environment(),
  }

  :started(server) = exec.start(program, options) else panic("the server didn't start")
  if Exec.stream(server, :output)?.next() is none { panic("the server didn't start") }
  server
}

fn client_with(token: Str, url: Url) -> web.Client {
  web.Client { site: web.site(url), auth: web.bearer_from_secret(copy token, url), timeout: 60s }
}

// Returns everything that an operator is shown about a receiver.
fn all_lists(operator: web.Client, id: Str) -> List<Text> {
  paths: List<Url> = [
    "/receivers",
    "/receivers/{id}/readings?limit=1000",
    "/receivers/{id}/readings?limit=1000&pivot=original",
    "/receivers/{id}/corrections",
  ]
  paths.map(path => copy operator.request(path, web.Request {}).text())
}

fn main() {
  url = settings.url("URL") else panic("URL isn't set")
  var server = start("data")
  login = `{"name":"ann","password":"a long password"}`
  operator =
    client_with(web.Client { site: web.site(url) }.post_json<Joined>("/join", login).token, url)
  id = operator.post_json<Created>("/receivers", `{"name":"rover","pivot":"2007-01-01"}`).id
  rover = client_with(operator.post_json<Issued>("/receivers/{id}/key", `{}`).key, url)
  tasks.each_index(600, max_tasks: 20, seconds => {
    _ = rover.post_json<Created>("/readings", json.encode(NewReading { week: 404, seconds }))
  })

  move = web.Request { method: "PUT", body: :bytes("application/json", `{"pivot":"2026-01-01"}`) }
  _ = operator.request("/receivers/{id}/pivot", move)
  terms = `{"received_from":"2000-01-01T00:00:00Z","pivot":"2026-01-01","reason":"It ran out."}`
  _ = operator.post_json<Created>("/receivers/{id}/corrections", terms)
  earlier = all_lists(operator, id)

  _ = exec.stop(server, :term, 10s)
  if not run_step("tar -czhf") { panic("the backup failed") }

  whole = io.read("backup.tar.gz")
  io.save("backup.tar.gz", whole[..whole.size / 2])
  if run_step("tar -xzf") or io.exists("restored") { panic("half of a backup was restored") }
  io.rename("restored.part", "failed")

  io.save("backup.tar.gz", whole)
  if not run_step("tar -xzf") { panic("the restore failed") }
  io.rename("data", "lost")
  server = start("restored")
  if all_lists(operator, id) != earlier { panic("the restored data differs") }
  _ = rover.post_json<Created>("/readings", `{"week":405,"seconds":0}`)
  _ = exec.stop(server, :term, 10s)
}
