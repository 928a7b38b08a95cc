// Request bodies that may be left out.
import server/http

pub fn is_left_out(body: http.Body) -> Bool {
  body.bytes.trim().is_empty() or body.bytes.trim() == "null".bytes
}

fn is_empty_object(body: http.Body) -> Bool {
  body.bytes.trim().strip_prefix("\{") is some(rest) and rest.trim() == "}".bytes
}

// The library ignores a body that a handler doesn't read, so a write that has no fields takes this.
// Any other body then gets 400, before the handler runs.
pub type NoFields = http.Body where is_left_out(it) or is_empty_object(it)
