// The storage device's command endpoint.
import error
import web
import server/http { Response }

// As long as Linux gives a disk command. It's over the largest target, so a timeout is always slow.
pub const timeout = 30s

pub type Device { api: web.Client }

pub fn Device.new(url: Url) -> Device {
  Device { api: web.Client { site: web.site(url), timeout } }
}

// The command is never sent again, since a repeated write could land on top of a later one.
pub fn Device.send(self, command: [u8]) -> web.SendResult {
  claim Http.send.calls.size <= 1
  claim before Http.send(_, _, request) {
    request.method == "POST"
      and request.effect is :once
      and request.body is :bytes(_, sent)
      and sent == command
  }

  claim last web.Client.send returned outcome
    and if outcome is :response(answer) and answer.ok() and answer.upload_incomplete {
      result is :lost(_)
    } else {
      identical(result, outcome)
    }

  // A command is never reported as done if the device is known not to have taken all of it.
  claim if result is :response(answer) and answer.ok() { not answer.upload_incomplete }

  call = web.Request { method: "POST", body: :bytes(json_type, command), effect: :once }
  outcome = @api.send("/", call)
  if outcome is :response(answer) and answer.ok() and answer.upload_incomplete {
    return :lost(:early_success(answer.status))
  }

  outcome
}

const json_type = "application/json"

// Whether the device said that its queue is full, even if the rest of its answer was then lost.
pub fn is_busy(outcome: web.SendResult) -> Bool {
  claim result == match outcome {
    :response(answer) => answer.status == 429
    :truncated(status, _) | :too_large(status, _) | :canceled(some(status)) => status == 429
    else => false
  }

  outcome.status() == 429
}

// Turns the end of a call into the client's reply. After a 502 or a 504, the command may have run.
pub fn reply(take outcome: web.SendResult) -> Response {
  claim if old outcome is :response(answer) {
    succeeds and result.status == answer.status and result.bytes() == answer.body
  } else {
    fails
  }

  // A client is only told that its command wasn't sent if that's so.
  claim if fails error.Error { status: 503, .. } { old outcome is :not_sent(_) | :invalid(_) }

  match take outcome {
    :response(answer) => relay(answer)
    :not_sent(_) | :invalid(_) => fail error.new(503, code: "device_unreachable")
    :timed_out | :canceled(_) => fail error.new(504, "the device didn't answer in time")
    :lost(:early_success(_)) =>
      fail error.new(502, "the device answered without taking the whole command")
    :lost(_) | :truncated(_, _) | :too_large(_, _) =>
      fail error.new(502, "the device's answer was lost")
  }
}

// Anything but JSON is labeled as plain bytes, so that a device can't serve a page as this site.
fn relay(take answer: web.Response) -> Response {
  if answer.body.is_empty() { return http.empty(answer.status) }
  (media_type, _) = (answer.header("content-type") else "").cut(';')
  is_json = media_type.trim().equals_no_case_ascii(json_type)
  http.bytes(
    answer.status,
    if is_json { json_type } else { "application/octet-stream" },
    answer.body,
  )
}
