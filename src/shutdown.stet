// Sees the commands out at a shutdown. Once the server has canceled a request, it turns any refusal
// into a 504, which says that the command may have run. So each has to end before that.
import net { Signal }
import tasks
import ./commands
import ./traffic { Traffic }

const sending_time = 8s
const poll_interval = 100ms
const time_for_replies = 500ms

// The server waits this long before it cancels requests by itself.
pub const drain_timeout = sending_time + commands.max_time_at_device + time_for_replies

// Returns after SIGTERM, once every command has had its reply. The server can then be canceled, so
// that a stalled client doesn't hold up the exit.
pub fn finish_commands() {
  if Signal.wait_for_term() is not :stop { return }
  _ = tasks.sleep(sending_time)
  Traffic.close_line()
  while not Traffic.is_idle() and tasks.sleep(poll_interval) is :woke {}
  _ = tasks.sleep(time_for_replies)
}
