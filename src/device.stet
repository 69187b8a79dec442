// The storage device's command endpoint.
import error
import web
import server/http { Response }

// As long as Linux gives a disk command. It's over the largest target, so a timeout is always slow.
pub const timeout = 30s

pub type Device { api: web.Client }

pub fn Device.new(url: Url) -> Device {
  Device { api: web.Client { site: web.site(url), timeout } }
}

// The command is never sent again, since a repeated write could land on top of a later one.
pub fn Device.send(self, command: [u8]) -> web.SendResult {
  claim Http.send.calls.size <= 1 and Http.write.calls.size <= 1
  claim before Http.send(_, _, request) {
    request.method == "POST"
      and request.effect is :once
      and if request.body is :bytes(_, sent) {
        sent == command
      } else {
        request.body is :empty and request.opens?.body_size == command.size
      }
  }

  claim before Http.write(_, sent) { sent == command }
  claim last Device.post returned outcome
    and if outcome is :response(answer) and answer.ok() and answer.upload_incomplete {
      result is :lost(_)
    } else {
      identical(result, outcome)
    }

  // A command is never reported as done if the device is known not to have taken all of it.
  claim if result is :response(answer) and answer.ok() { not answer.upload_incomplete }

  outcome = @post(command)
  if outcome is :response(answer) and answer.ok() and answer.upload_incomplete {
    return :lost(:early_success(answer.status))
  }

  outcome
}

// `web.Client.send` says that a body of 14 KB or less leaves at once. So a command of up to this
// size never waits for the device to read, and can't hold up its refusal.
const max_small_command = 14_000

const json_type = "application/json"

// A large command goes as an upload, since only that stops as soon as the device refuses it.
fn Device.post(self, command: [u8]) -> web.SendResult {
  claim before web.Upload.finish(_) { web.Upload.write called }
  claim if command.size <= max_small_command {
    last web.Client.send returned outcome and identical(result, outcome)
  } else if web.Upload.finish called {
    last web.Upload.finish returned outcome and identical(result, outcome)
  } else {
    // The upload couldn't begin. If its headers alone were called done, that may be reported as
    // lost.
    last web.Client.send returned outcome
      and (identical(result, outcome) or (result is :lost(_) and says_done(outcome)))
  }

  if command.size <= max_small_command {
    call = web.Request { method: "POST", body: :bytes(json_type, command), effect: :once }
    return @api.send("/", call)
  }

  head = web.Request { method: "POST", headers: [("content-type", json_type)], effect: :once }
  var upload = web.open_upload(head, command.size, timeout, call => @api.send("/", call)) catch e {
    return e
  }

  _ = upload.write(command)  // If the device takes no more, `finish` says why.
  upload.finish()
}

// The statuses that the HTTP client takes to mean that a write was carried out. 303 (See Other) is
// one, since it says that a POST is done and points to its result. No other redirect says that.
spec fn says_done(outcome: web.SendResult) -> Bool { outcome.status() is some(200..=299 | 303) }

// Whether the device said that its queue is full, even if the rest of its answer was then lost.
pub fn is_busy(outcome: web.SendResult) -> Bool {
  claim result == match outcome {
    :response(answer) => answer.status == 429
    :truncated(status, _) | :too_large(status, _) | :canceled(some(status)) => status == 429
    else => false
  }

  outcome.status() == 429
}

// Turns the end of a call into the client's response. After a 502 or a 504, the command may have
// run.
pub fn client_response(take outcome: web.SendResult) -> Response {
  claim if old outcome is :response(answer) {
    succeeds and result.status == answer.status and result.bytes() == answer.body
  } else {
    fails
  }

  // A client is only told that its command wasn't sent if that's so.
  claim if fails error.Error { status: 503, .. } { old outcome is :not_sent(_) | :invalid(_) }

  match take outcome {
    :response(answer) => pass_on(answer)
    :not_sent(_) | :invalid(_) => fail error.new(503, code: "device_unreachable")
    :timed_out | :canceled(_) => fail error.new(504, "the device didn't answer in time")
    :lost(:early_success(_)) =>
      fail error.new(502, "the device answered without taking the whole command")
    :lost(_) | :truncated(_, _) | :too_large(_, _) =>
      fail error.new(502, "the device's answer was lost")
  }
}

// Anything but JSON is labeled as plain bytes, so that a device can't serve a page as this site.
fn pass_on(take answer: web.Response) -> Response {
  if answer.body.is_empty() { return http.empty(answer.status) }
  (media_type, _) = (answer.header("content-type") else "").cut(';')
  is_json = media_type.trim().equals_no_case_ascii(json_type)
  http.bytes(
    answer.status,
    if is_json { json_type } else { "application/octet-stream" },
    answer.body,
  )
}
