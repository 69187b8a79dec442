// These tests play the device byte by byte, to see what's really on the wire.
import client
import fake_net
import tasks
import server/fakes

with fake_net, Http = client.new_pool()

// Returns what the device received, and how the call ended.
fn exchange(answer: Str) -> (Text, web.SendResult) {
  device = Device("http://device:80/nvme0")
  tasks.all(
    () => fakes.serve_once(80, answer),
    () => {
      _ = tasks.sleep(10ms)  // The device has to be listening first.
      device.send(`{"op":"read"}`)
    },
  )
}

test "a command is posted to the endpoint as JSON" {
  (received, result) = exchange("HTTP/1.1 204 No Content\r\n\r\n")
  expect received.starts_with("POST /nvme0 HTTP/1.1\r\n")
  expect received.contains("content-type: application/json\r\n")
  expect received.ends_with("\r\n\r\n" + `{"op":"read"}`)
  expect reply(result).status == 204
}

test "half of a read's data is never passed off as all of it" {
  (_, result) = exchange("HTTP/1.1 200 OK\r\ncontent-length: 8\r\n\r\nhalf")
  expect reply(result) fails error.Error { status: 502, .. }
}

test "a 429 is a busy answer even if its body is cut short" {
  (_, result) = exchange("HTTP/1.1 429 X\r\ncontent-length: 8\r\n\r\nhalf")
  expect is_busy(result)
  expect reply(result) fails error.Error { status: 502, .. }
}

test "a device's error page is passed on as plain bytes" {
  (_, result) =
    exchange("HTTP/1.1 500 X\r\ncontent-type: text/html\r\ncontent-length: 3\r\n\r\n<p>")
  response = reply(result)
  expect response.status == 500 and response.bytes() == "<p>".bytes
  expect response.get_header("content-type") == "application/octet-stream"
}

test "a device's JSON is passed on as JSON" {
  label = each("application/json", "application/json; charset=utf-8")
  (_, result) = exchange("HTTP/1.1 200 OK\r\ncontent-type: {label}\r\ncontent-length: 1\r\n\r\n1")
  expect reply(result).get_header("content-type") == "application/json"
}

test "a sequence of JSON values isn't passed on as one" {
  (_, result) =
    exchange("HTTP/1.1 200 OK\r\ncontent-type: application/jsonl\r\ncontent-length: 3\r\n\r\n1\n2")
  expect reply(result).get_header("content-type") == "application/octet-stream"
}

test "an answer is labeled as JSON just when its media type is, however that's spelled" {
  (media_type, expected) = each(
    ("application/json", "application/json"),
    ("application/json-seq", "application/octet-stream"),
    ("application/jso", "application/octet-stream"),
    ("x-application/json", "application/octet-stream"),
    ("text/html", "application/octet-stream"),
    ("", "application/octet-stream"),
  )

  spelled = if each(false, true) { media_type.upper_ascii() } else { "{media_type}" }
  parameters = each("", ";charset=utf-8", " ; charset=UTF-8", `; like="application/json"`)
  answer = web.reply(200, "1", [("content-type", "{spelled}{parameters}")])
  expect reply(answer).get_header("content-type") == expected
}
