// Runs README.md's first example on the built server, and compares the reply with the one shown.
import exec
import io
import settings
import ./harness { start, stop, url }

const readme: [u8] = embed "../README.md"

// Returns the first indented block after the paragraph that has this text.
fn block_after(text: Str) -> Str {
  rest = readme.utf8()?.cut_text(text).1 else panic("README.md lacks the example")
  rest.split_text("\n\n").get(1) else panic("README.md lacks a block")
}

fn output_of(commands: Str) -> Text? {
  exec.run(exec.any_shell("sh", commands)).output_if_ok()?.utf8_lossy()
}

// Leaves out the two fields that differ from run to run.
fn steady_lines(reply: Str) -> List<Text> {
  lines: List<Text> = reply.lines().map(line => copy line.trim())
  lines.filter(line => not line.starts_with(`"id":`) and not line.starts_with(`"received_at":`))
}

fn main() {
  if output_of("jq --version && curl --help all | grep -e --json") is none {
    skip_file = settings.path("SKIP_FILE") else panic("this needs jq and a recent curl")
    return io.save(skip_file, "This needs jq and a recent curl.")
  }

  server = start()
  commands =
    block_after("In another terminal").replace("127.0.0.1:8080", Str(url()).trim_suffix("/"))
  reply = output_of(commands) else panic("the example failed")
  if steady_lines(reply) != steady_lines(block_after("The reply dates it")) {
    panic("the reply isn't the one that's shown")
  }

  stop(server)
}
