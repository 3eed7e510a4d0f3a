// Takes a backup of the built server's data and restores it, with the commands in README.md.
import exec
import io
import tasks
import web
import ./harness { add_rover, Identified, post_reading, sign_up, start, stop }

const readme: [u8] = embed "../README.md"

// Runs the line of README.md that has this text, and returns whether it succeeded.
fn run_step(text: Str) -> Bool {
  lines = readme.utf8()?.lines() else panic("README.md is text")
  step = lines.first_where(line => line.contains(text)) else panic("README.md lacks a step")
  exec.run(exec.any_shell("sh", step)).output_if_ok() is not none
}

fn start_on(folder: Literal) -> exec.Child {
  start(exec.Start { settings: [exec.EnvVar { name: "DATA", value: "{folder}" }] })
}

// Returns everything that an operator is shown about a receiver.
fn all_lists(operator: web.Client, id: Str) -> List<Text> {
  paths: List<Url> = [
    "/receivers",
    "/receivers/{id}/readings?limit=1000",
    "/receivers/{id}/readings?limit=1000&pivot=original",
    "/receivers/{id}/corrections",
  ]
  paths.map(path => copy operator.request(path, web.Request {}).text())
}

fn main() {
  var server = start_on("data")
  operator = sign_up("ann")
  (id, rover) = add_rover(operator, "2007-01-01")
  tasks.each_index(600, max_tasks: 20, seconds => post_reading(rover, 404, seconds))

  move = web.Request { method: "PUT", body: :bytes("application/json", `{"pivot":"2026-01-01"}`) }
  _ = operator.request("/receivers/{id}/pivot", move)
  terms = `{"received_from":"2000-01-01T00:00:00Z","pivot":"2026-01-01","reason":"It ran out."}`
  _ = operator.post_json<Identified>("/receivers/{id}/corrections", terms)
  earlier = all_lists(operator, id)

  stop(server)
  if not run_step("tar -czhf") { panic("the backup failed") }

  whole = io.read("backup.tar.gz")
  io.save("backup.tar.gz", whole[..whole.size / 2])
  if run_step("tar -xzf") or io.exists("restored") { panic("half of a backup was restored") }
  io.rename("restored.part", "failed")

  io.save("backup.tar.gz", whole)
  if not run_step("tar -xzf") { panic("the restore failed") }
  io.rename("data", "lost")
  server = start_on("restored")
  if all_lists(operator, id) != earlier { panic("the restored data differs") }
  post_reading(rover, 405, 0)
  stop(server)
}
