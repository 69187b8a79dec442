// The route by which test clients send commands to the device.
import error
import json { Json }
import settings
import tasks
import web
import server/http { Anyone, NoLimit, Response }
import server/verbs { Verbs }
import ./device { Device }
import ./tally { Op }
import ./traffic { Outcome, Traffic }

const max_wait_in_line = 30s
pub const max_time_at_device = device.timeout + 1s

pub fn add_routes(edit router: http.Router<()>) {
  options = http.Options {
    max_body: 2_000_000,  // A write of 1 MiB fits, in base64.
    time_limit: max_wait_in_line + max_time_at_device,
    cancel_on_disconnect: true,
    ignores_unknown_names: true,
  }

  router.with(options, group => group.write("POST /commands", forward))
}

// The rest of a command is the device's business.
data Command is Json { op: Op }

fn forward(_: Anyone<NoLimit>, parsed: Command, body: http.Body) -> Response {
  claim send_in_turn.calls.size == 1
  claim before send_in_turn(op, command) { op == parsed.op and command == body.bytes }
  claim succeeds == send_in_turn returned :response(_)
  claim if succeeds {
    last send_in_turn returned :response(answer)
      and result.status == answer.status
      and result.bytes() == answer.body
  }

  device.client_response(send_in_turn(parsed.op, body.bytes))
}

fn send_in_turn(op: Op, command: [u8]) -> web.SendResult {
  claim Device.send.calls.size <= 1 and Traffic.arrive.calls.size <= 1
  claim before Device.send(_, sent) { sent == command and traffic.Place.wait_for_turn returned :go }

  // A command goes only while its own ticket is in flight.
  claim before Device.send(_, _) {
    Traffic.leave never called
      and any Traffic.arrive() returned place { Traffic.is_in_flight(place.ticket) returned true }
  }

  // It gives up its own place and no other, and not until its call has ended. These leave out a
  // request that panics, since a proof can't follow the cleanup that frees its place.
  claim if succeeds or fails {
    Traffic.leave.calls.size == 1
      and any Traffic.arrive() returned place { Traffic.leave(place.ticket) called }
  }

  claim if succeeds {
    after Device.send(_, _) returned _ { Traffic.leave called }
  }

  // A command whose turn comes is sent, and one that fails here wasn't, and is told so.
  claim succeeds == traffic.Place.wait_for_turn returned :go
  claim if succeeds {
    last Device.send returned outcome and identical(result, outcome)
  } else {
    Device.send never called and fails error.Error { status: 503, .. }
  }

  // Its latency is offered once, before it makes room. Otherwise a cut that was waiting for it
  // could land first, and its slowness would count in the next window.
  claim Traffic.record.calls.size <= 1 and (fails or Traffic.record called)
  claim before Traffic.record(_, _, _, _) { Device.send returned _ and Traffic.leave never called }

  // For a sweep, it's counted once if it's sent and not otherwise, while its ticket is in flight.
  claim Traffic.count_sent.calls.size <= 1
  claim before Device.send(_, _) { Traffic.count_sent called }
  claim if fails { Traffic.count_sent never called }
  claim before Traffic.count_sent() {
    Traffic.leave never called
      and any Traffic.arrive() returned place { Traffic.is_in_flight(place.ticket) returned true }
  }

  claim before Traffic.record(ticket, recorded_op, _, recorded) {
    recorded_op == op
      and (any Traffic.arrive() returned place { place.ticket == ticket })
      and last Device.send returned outcome
      and (recorded == :success) == (outcome is :response(answer) and 200 <= answer.status <= 299)
      and (recorded == :busy) == device.is_busy(outcome)
  }

  place = Traffic.arrive()
  match place.wait_for_turn(max_wait_in_line) {
    :go => {}
    :timed_out => fail error.new(503, code: "queue_timed_out")
    :closed => fail error.new(503, code: "shutting_down")
    :canceled => fail error.new(503, code: "client_left")
  }

  // The device goes on with a command whose client has left, so the command keeps its place.
  tasks.uncanceled(max_time_at_device, () => {
    Traffic.count_sent()

    // Time in line is left out. A cut lengthens the line, and would then call for another.
    started = Clock.monotonic()
    result = settings.Given<Device>.get().send(command)
    latency = Clock.monotonic() - started
    Traffic.record(place.ticket, op, latency.micros(), outcome_of(result))
    result
  })
}

fn outcome_of(result: web.SendResult) -> Outcome {
  if result is :response(answer) and answer.ok() { return :success }
  if device.is_busy(result) { :busy } else { :other_failure }
}
