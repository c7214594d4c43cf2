// freight CONFIG DATA
//
// Expands the trailer and pallet scans on standard input into status messages for each shipment.
import cli
import io
import sockets
import tasks
import web
import ./config { Options, Route }
import ./journal
import ./webhooks
import ./worker

// No message can pass for a repeat of another, whatever has happened to the data folder.
claim before web.send(_, request) { webhooks.is_keyed_by_body(request) }
claim never uses network except [web.send]

// How long the last save may take after a signal.
const grace = 30s

fn work(routes: [Route], folder: Path) -> u8 {
  refused = worker.run(routes, folder) catch failure {
    return match failure {
      io.Error { reason: :canceled, .. } => 3  // The signal that canceled it ends the program.
      io.Error(e) => io.report(3, "freight: {e}")
      journal.InUse(_) => io.report(3, "freight: another worker is using {folder.display()}")
      journal.Damaged(e) => io.report(3, "freight: line {e.line_number} of the journal is damaged")
    }
  }

  if refused == 0 { 0 } else { 1 }
}

fn main() -> u8 {
  options = cli.read<Options>("freight") catch e { return cli.report(e) }
  routes = config.load_routes() catch e { return io.report(2, "freight: {e}") }
  (exit_code, received) =
    sockets.until_signal([:int, :term, :hup], grace, () => work(routes, options.data.path()))
  if received is some(signal) { Signals.exit_with_signal(signal) }
  exit_code
}
