// A proxy that finds how many commands to keep outstanding at a storage device. NOTES.md lists the
// rules that must always hold.

import client
import net
import settings
import system
import tasks
import server/auth
import server/http
import server/saved_state
import ./commands
import ./controls
import ./dashboard
import ./device { Device }
import ./gate { Gate }
import ./history
import ./shutdown
import ./state { database }
import ./sweeper
import ./sweeps
import ./traffic { LiveTraffic, Traffic }
import ./tuner
import ./tuning

// No other code can send a command, give up a command's place, or add a sample or a busy answer.
claim never uses Device.send except [commands.send_in_turn]
claim never uses Http.send except [Device.send]
claim never uses Http.write except [Device.send]
claim never uses Traffic.leave except [commands.send_in_turn]
claim never uses Traffic.record except [commands.send_in_turn]
claim never uses Traffic.count_sent except [commands.send_in_turn]

// Only a shutdown closes the line.
claim never uses Traffic.close_line except [shutdown.finish_commands]

// Only the tuner takes samples or moves the depth, apart from a sweep's own moves.
claim never uses Traffic.collect except [tuner.tune]
claim never uses Traffic.end_window except [tuner.tune]
claim never uses Traffic.configure except [tuner.tune]
claim never uses Traffic.settle except [tuner.tune]
claim never uses Traffic.begin_sweep except [sweeper.measure]
claim never uses Traffic.start_step except [sweeper.measure]
claim never uses Traffic.finish_step except [sweeper.measure]
claim never uses Traffic.end_sweep except [sweeper.measure]

fn add_routes(edit router: http.Router<()>) {
  commands.add_routes(edit router)
  controls.add_routes(edit router)
  dashboard.add_routes(edit router)
  history.add_routes(edit router)
  sweeps.add_routes(edit router)
  router.background(tuner.run)
  router.background(sweeper.run)
  router.health("/healthz", () => true)
}

// HOSTS lists the names that the server answers to, and DATA is the folder for its data.
fn main() {
  system.private_file_modes()  // so that this machine's other users can't read what it saves
  host = settings.host("HOST") else "127.0.0.1"
  port = settings.port("PORT") else 8080
  device =
    Device(settings.url("DEVICE_URL") else fail settings.invalid("DEVICE_URL", "is required"))
  http_config = http.Config { max_body: 65_536, drain_timeout: shutdown.drain_timeout }

  // Check the settings first, since opening the data may upgrade it, and that can't be undone.
  http_config.validate(host)
  with saved_state.Store = database.open() {
    sweeps.mark_interrupted()
    gate = Gate(database.state().settings, history.last_depth(database.state()), Clock.monotonic())
    last_sweep = sweeps.newest_id(database.state())
    with Traffic = LiveTraffic(gate, last_sweep), settings.Given = settings.give(device) {
      tasks.cancel_when(() => serve(host, port, http_config), shutdown.finish_commands)
    }
  }
}

// It serves on one core, since a pool can't be shared. With a pool for each core, a command could
// open a connection while another core's stood idle, and the device would need more than the depth.
fn serve(host: Host, port: net.Port, http_config: http.Config) {
  // Opening a connection counts toward latency, so keep one for every command of the deepest queue.
  with Http = client.new_pool(max_idle: tuning.max_depth) {
    http.serve(
      host,
      port,
      http_config,
      auth.no_sign_in,
      http.coded_errors,
      add_routes,
      store: database.upkeep(),
    )
  }
}
