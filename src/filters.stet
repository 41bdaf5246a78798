// What a list of findings can be narrowed by.
import error
import url
import server/http { Request }
import ./causes { Cause }

pub type Status = open | closed

// `since` and `until` are about when the `found` visit happened. Only `since` is included.
pub data Filter {
  status: Status? = none,
  cause: Cause? = none,
  since: Moment? = none,
  until: Moment? = none,
}

pub Filter is http.Query { null_is_none = false }

pub fn Filter.is_too_early(self, at: Moment) -> Bool { @since is some(since) and at < since }

pub fn Filter.is_too_late(self, at: Moment) -> Bool { @until is some(until) and at >= until }

pub fn Filter.allows_status(self, status: Status) -> Bool {
  @status is none or @status == some(status)
}

// A pending finding may turn out to have any cause.
pub fn Filter.allows_cause(self, cause: Cause) -> Bool {
  @cause is none or @cause == some(cause) or cause is :pending
}

// The library skips a parameter that it doesn't know, so a misspelled filter would list everything.
pub fn check_names(request: Request) {
  (_, query) = request.target().cut('?')
  for param in url.parse_query(query else "") {
    if not ["from", "limit", "status", "cause", "since", "until"].has(param.name) {
      fail error.with_field(error.bad_request("isn't known as a parameter"), param.name)
    }
  }
}
