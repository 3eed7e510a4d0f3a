// Every line that the routes log.
import error
import logging
import server/http { Response }
import ./weeks { Pivot }

pub fn pivot_set(receiver_id: Str, pivot: Pivot, is_repeat: Bool) {
  saved_change("pivot set", receiver_id, pivot, is_repeat)
}

pub fn readings_corrected(receiver_id: Str, pivot: Pivot, is_repeat: Bool) {
  saved_change("readings corrected", receiver_id, pivot, is_repeat)
}

// A repeat is logged too, since the first request may have been cut off just after it saved.
fn saved_change(message: LogLine, receiver_id: Str, pivot: Pivot, is_repeat: Bool) {
  var fields: List<(LogLine, LogLine)> = [("receiver", "{receiver_id}"), ("pivot", "{pivot}")]
  if is_repeat { fields.push(("repeat", "true")) }
  logging.info(message, fields)
}

// `receiver_id` is none if the pivot was refused for a whole fleet.
pub fn pivot_refused(receiver_id: Str?, pivot: Pivot) {
  var fields = List<(LogLine, LogLine)>()
  if receiver_id is some(id) { fields.push(("receiver", "{id}")) }
  fields.push(("pivot", "{pivot}"))
  logging.warn("pivot refused", fields)
}

// Runs a receiver's post, and logs it if it fails or is stopped.
pub fn watch_post(receiver_id: Str, post: fn() -> Response fails error.Error) -> Response {
  pending = PendingPost { receiver_id }
  response = post() catch e {
    post_failed(receiver_id, e.had_no_effect(), "{e}")
    pending.cancel_cleanup()
    fail e
  }

  pending.cancel_cleanup()
  response
}

// A panic or a limit stops a request without running its `catch`, but this is still cleaned up.
unique type PendingPost { receiver_id: Text }
  cleanup post_failed(receiver_id, false, "the request was stopped")

fn post_failed(receiver_id: Str, had_no_effect: Bool, reason: LogLine) {
  message: LogLine = if had_no_effect {
    "reading refused"
  } else {
    "reading failed, but may have been stored"
  }

  logging.warn(message, [("receiver", "{receiver_id}"), ("reason", reason)])
}
