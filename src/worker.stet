// Runs the worker's tasks side by side: one that reads, one that saves, and one that sends for each
// recipient.
import io
import semaphore
import tasks
import ./config { Route }
import ./desk { Desk }
import ./intake
import ./journal { Journal }
import ./printing { Turns }
import ./sending
import ./tracker { Change, Tracker }

// Works until the input has ended and all is sent, or the task is canceled. Returns how many lines
// were refused.
pub fn run(routes: [Route], folder: Path) -> Int {
  // Nothing goes round the claims about sending and saving.
  claim never uses Desk.mark_sent except [sending.send_all]
  claim never uses Desk.mark_saved except [save]

  var restored = Tracker.new(Map.of(routes, route => (route.to, route.preferences)))
  var log = journal.open(folder, change => { _ = restored.apply(change) })
  for to in restored.stranded() {
    Log.line("{to.label()} isn't in the config, so their messages are being kept")
  }

  with Desk = desk.State.new(restored), Turns = semaphore.Semaphore.new(1) {
    (save_failure, outcome) = tasks.race(() => keep_saving(edit log), () => read_and_send(routes))
    if save_failure is some(e) { fail e }

    // However the work ended, what has been read or sent is saved.
    if Desk.take_unsaved() is some(changes) { save(edit log, changes) }
    match outcome {
      :ended(refused) => refused
      :failed(e) => fail e
    }
  }
}

type Outcome = ended(refused: Int) | failed(io.Error)

fn read_and_send(routes: [Route]) -> Outcome {
  (refused, _) = tasks.all(
    () => intake.read_all(),
    () => tasks.each_index(routes.size, index => sending.send_all(routes[index])),
  ) catch e {
    return :failed(e)
  }

  :ended(refused)
}

// Runs until it's canceled or a save fails. Changes that are made during one save go together in
// the next.
fn keep_saving(edit log: Journal) -> io.Error? {
  while desk.wait_for_unsaved() is some(changes) {
    save(edit log, changes) catch e { return e }
  }

  none
}

fn save(edit log: Journal, changes: List<Change>) {
  claim before Desk.mark_saved(count) {
    count == changes.size and Journal.save(_, changes) returned _
  }

  tasks.uncanceled(forever, () => log.save(changes))
  Desk.mark_saved(changes.size)
}
