// These tests play the device byte by byte, to see what's really on the wire.
import client
import fake_net
import net
import tasks
import server/fakes

with fake_net, Http = client.new_pool()

// Returns what the device received, and how the call ended.
fn exchange(answer: Str) -> (Text, web.SendResult) {
  device = Device("http://device:80/nvme0")
  tasks.all(
    () => fakes.serve_once(80, answer),
    () => {
      _ = tasks.sleep(10ms)  // The device has to be listening first.
      device.send(`{"op":"read"}`)
    },
  )
}

test "a command is posted to the endpoint as JSON" {
  (received, result) = exchange("HTTP/1.1 204 No Content\r\n\r\n")
  expect received.starts_with("POST /nvme0 HTTP/1.1\r\n")
  expect received.contains("content-type: application/json\r\n")
  expect received.ends_with("\r\n\r\n" + `{"op":"read"}`)
  expect client_response(result).status == 204
}

test "half of a read's data is never passed off as all of it" {
  (_, result) = exchange("HTTP/1.1 200 OK\r\ncontent-length: 8\r\n\r\nhalf")
  expect client_response(result) fails error.Error { status: 502, .. }
}

test "a 429 is a busy answer even if its body is cut short" {
  (_, result) = exchange("HTTP/1.1 429 X\r\ncontent-length: 8\r\n\r\nhalf")
  expect is_busy(result)
  expect client_response(result) fails error.Error { status: 502, .. }
}

test "a device's error page is passed on as plain bytes" {
  (_, result) =
    exchange("HTTP/1.1 500 X\r\ncontent-type: text/html\r\ncontent-length: 3\r\n\r\n<p>")
  response = client_response(result)
  expect response.status == 500 and response.bytes() == "<p>".bytes
  expect response.get_header("content-type") == "application/octet-stream"
}

test "a device's JSON is passed on as JSON" {
  label = each("application/json", "application/json; charset=utf-8")
  (_, result) = exchange("HTTP/1.1 200 OK\r\ncontent-type: {label}\r\ncontent-length: 1\r\n\r\n1")
  expect client_response(result).get_header("content-type") == "application/json"
}

test "a sequence of JSON values isn't passed on as one" {
  (_, result) =
    exchange("HTTP/1.1 200 OK\r\ncontent-type: application/jsonl\r\ncontent-length: 3\r\n\r\n1\n2")
  expect client_response(result).get_header("content-type") == "application/octet-stream"
}

test "an answer is labeled as JSON just when its media type is, however that's spelled" {
  (media_type, expected) = each(
    ("application/json", "application/json"),
    ("application/json-seq", "application/octet-stream"),
    ("application/jso", "application/octet-stream"),
    ("x-application/json", "application/octet-stream"),
    ("text/html", "application/octet-stream"),
    ("", "application/octet-stream"),
  )

  spelled = if each(false, true) { media_type.upper_ascii() } else { "{media_type}" }
  parameters = each("", ";charset=utf-8", " ; charset=UTF-8", `; like="application/json"`)
  answer = web.reply(200, "1", [("content-type", "{spelled}{parameters}")])
  expect client_response(answer).get_header("content-type") == expected
}

// Plays a device that reads some of a command, answers, and stays connected without reading more.
// Returns the request's head, the bytes that it read after that, and when it answered.
fn answer_after(body_bytes: Size, answer: Str) -> (Text, List<u8>, MonotonicTime) {
  listener = net.listen("127.0.0.1", 80)
  :ok(connection) = Net.accept(listener) else panic("the proxy should connect")
  var received = List<u8>()
  while (received.cut_bytes("\r\n\r\n").1?.size else -1) < body_bytes {
    expect Net.read(connection, edit received, 65_536) is :ok(_)
  }

  expect Net.write(connection, answer) is :sent
  answered = Clock.monotonic()
  _ = tasks.sleep(1m)
  (head, body) = received.cut_bytes("\r\n\r\n")
  (head.utf8_lossy(), copy (body else []), answered)
}

type CommandSize = Int where 1 <= it <= 2_000_000
type Percent = Int where 0 <= it <= 100
type Refusal = u16 where 400 <= it <= 599

fn command_of(size: Size) -> List<u8> { "0123456789abcdefg".repeat(size / 17 + 1).bytes[..size] }

// Expects the call to end at once with the device's answer. Returns the head that the device got.
fn check_call(command: [u8], read_first: Size, status: u16) -> Text {
  device = Device("http://device:80/nvme0")
  ((head, body, answered), (outcome, ended)) = tasks.all(
    () => answer_after(read_first, "HTTP/1.1 {status} X\r\ncontent-length: 4\r\n\r\nsaid"),
    () => {
      _ = tasks.sleep(10ms)
      (device.send(command), Clock.monotonic())
    },
  )

  expect command.starts_with(body) and ended - answered < 100ms
  expect is_busy(outcome) == (status == 429)
  response = client_response(outcome)
  expect response.status == status and response.bytes() == "said".bytes
  head
}

test "a call ends with the device's refusal, however much of the command it has read" (
  size: CommandSize,
  share_read: Percent,
  status: Refusal,
) {
  _ = check_call(command_of(size), size * share_read / 100, status)
}

test "a command of any size is posted whole, as JSON of a stated length" {
  size = each(1, 14_000, 14_001, 65_537, 2_000_000)
  head = check_call(command_of(size), size, 200) + "\r\n"
  expect head.starts_with("POST /nvme0 HTTP/1.1\r\n")
  expect head.contains("content-type: application/json\r\n")
  expect head.contains("content-length: {size}\r\n")
}
