// This runs the real server until it gets SIGTERM, and then again on the same disk. Its clients
// write their requests by hand and close each connection, as a receiver's firmware would.
import fake_net
import json
import system { FakeDisk, FakeEnv }
import tasks
import server/fakes { FakeSignal }
import ./main as registry

with Fs, Disk, FileInfo, FileControl = FakeDisk.new(), Env = FakeEnv.new()
with fake_net.Network = fake_net.new_fake_network(fake_net.no_faults), Net = fake_net.FakeNet {}

// Returns the response's status line and its body.
fn send(method: Str, path: Str, token: Str, body: Str = "") -> (Text, Text) {
  head = [
    "{method} {path} HTTP/1.1",
    "host: localhost",
    "connection: close",
    "authorization: Bearer {token}",
    "content-type: application/json",
    "content-length: {body.size}",
  ]
  (response, _) = fakes.send_request(8080, "{head.join("\r\n")}\r\n\r\n{body}", false, 0)
  (response.cut_text("\r\n").0, response.cut_text("\r\n\r\n").1 else "")
}

fn field(body: Str, name: Str) -> Text { json.parse(body).at(name).text() }

// Runs the server and `clients` together, until a SIGTERM that comes at `until`.
fn run_server<T: Owned>(until: Duration, clients: concurrent fn() -> T) -> T {
  fakes.reset_process()
  with Signal = FakeSignal { at_ms: until.ms() } {
    (exit_code, answer) = tasks.all(
      () => registry.main(),
      () => {
        _ = tasks.sleep(1s)
        clients()
      },
    )

    expect exit_code == 0
    answer
  }
}

test "a receiver that posts through a shutdown loses nothing that was acknowledged" {
  (token, id, accepted) = run_server(5s, () => {
    token = field(send("POST", "/join", "", `{"name":"ann","password":"ann password"}`).1, "token")
    id = field(send("POST", "/receivers", token, `{"name":"rover","pivot":"2010-06-15"}`).1, "id")
    key = field(send("POST", "/receivers/{id}/key", token, `{}`).1, "key")
    _ = send("PUT", "/receivers/{id}/pivot", token, `{"pivot":"2020-01-01"}`)

    var accepted = List<Text>()
    loop {
      (status, body) = send("POST", "/readings", key, `{"week":404,"seconds":0}`)
      if status == "refused" { break }  // The server has stopped listening.
      expect status == "HTTP/1.1 201 Created"
      accepted.push(body)
      _ = tasks.sleep(250ms)
    }

    (token, id, accepted)
  })

  expect accepted.size > 10
  run_server(60s, () => {
    expect field(send("GET", "/receivers/{id}", token).1, "pivot") == "2020-01-01"
    listed = send("GET", "/receivers/{id}/readings", token).1
    expect listed == "\{\"readings\":[{accepted.reversed().join(",")}],\"next\":null}"
  })
}
