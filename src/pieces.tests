import ./shorthand { scan }

// The carton C1, with a history of its own and no shipment.
type LoneCarton { history: History = History.new(), piece: Piece = Piece.new("carton:C1") }

fn LoneCarton.see(edit self, texts: [Str]) {
  for text in texts {
    @history.add(scan(text))
    @piece.retrace(@history, scan(text))
  }
}

// Marks all that's due as told, and returns it.
fn LoneCarton.tell(edit self) -> List<Scan> {
  var told = List<Scan>()
  while @piece.next_due(wants_locations: true) is some(due) {
    @piece.mark_told(due)
    told.push(due)
  }

  told
}

fn scan_set(texts: [Str]) -> Set<Scan> { Set.of(texts.map(text => scan(text))) }

test "a backlog skips the locations between, but not damage or the latest location" {
  var carton = LoneCarton {}
  carton.see([
    "1 C1 load T1", "2 T1 depart Reno", "3 T1 damage wet", "4 T1 arrive Elko", "5 T1 damage torn",
  ])
  expect carton.tell()
    == [scan("3 T1 damage wet"), scan("4 T1 arrive Elko"), scan("5 T1 damage torn")]
  carton.see(["6 T1 depart Elko", "7 C1 deliver Shop"])
  expect carton.tell() == [scan("7 C1 deliver Shop")]
    and not carton.piece.needs_correction(wants_locations: true)
}

test "a late loading scan brings the trailer's movements to light" {
  var carton = LoneCarton {}
  carton.see(["2 T1 depart Reno", "3 T1 arrive Elko", "1 C1 load T1"])
  expect carton.piece.late_movements() == [scan("2 T1 depart Reno"), scan("3 T1 arrive Elko")]
  carton.piece.mark_corrected(Set(), scan_set(["2 T1 depart Reno", "3 T1 arrive Elko"]))
  expect not carton.piece.needs_correction(wants_locations: true) and carton.tell().is_empty()
}

test "a movement that comes in after a later one is late" {
  var carton = LoneCarton {}
  carton.see(["1 C1 load T1", "3 T1 arrive Elko", "2 T1 depart Reno"])
  expect carton.piece.late_movements() == [scan("2 T1 depart Reno")]
}

test "only what was told is withdrawn, and a skipped location is due again if it's the latest" {
  var carton = LoneCarton {}
  carton.see(["1 C1 load T1", "2 T1 arrive Elko", "4 T1 depart Elko", "5 T1 arrive Ely"])
  expect carton.tell() == [scan("5 T1 arrive Ely")]
  carton.see(["3 C1 unload"])
  expect carton.piece.withdrawn == [scan("5 T1 arrive Ely")]
  expect carton.tell() == [scan("2 T1 arrive Elko")]
}

test "two late scans that cancel out leave nothing to correct" {
  var carton = LoneCarton {}
  carton.see(["1 C1 load T1", "4 T1 depart Reno"])
  _ = carton.tell()
  carton.see(["2 C1 unload", "3 C1 load T1"])
  expect not carton.piece.needs_correction(wants_locations: true) and carton.tell().is_empty()
}

test "what a correction leaves out is still owed" {
  var carton = LoneCarton {}
  carton.see(["1 C1 load T1", "3 T1 damage wet", "4 T1 depart Reno"])
  _ = carton.tell()
  carton.see(["5 T2 depart Reno", "6 T2 arrive Elko", "2 C1 load T2"])
  carton.piece.mark_corrected(scan_set(["3 T1 damage wet"]), scan_set(["6 T2 arrive Elko"]))
  expect carton.piece.withdrawn == [scan("4 T1 depart Reno")]
  expect carton.piece.late_movements() == [scan("5 T2 depart Reno")]
}

test "what was told and isn't in the journey is to be withdrawn, unless it comes true" {
  var carton = LoneCarton {}
  carton.see(["2 T1 depart Reno", "3 T1 arrive Elko"])
  carton.piece.mark_corrected(Set(), scan_set(["2 T1 depart Reno"]))
  carton.piece.mark_told(scan("3 T1 arrive Elko"))
  expect carton.piece.withdrawn == [scan("2 T1 depart Reno"), scan("3 T1 arrive Elko")]
  carton.see(["1 C1 load T1"])
  expect not carton.piece.needs_correction(wants_locations: true) and carton.tell().is_empty()
}

test "a step that was wrongly withdrawn is owed again" {
  var carton = LoneCarton {}
  for text in ["1 C1 depart Reno", "2 C1 deliver Elko"] {
    carton.see([text])
    _ = carton.tell()
  }

  carton.piece.mark_corrected(scan_set(["1 C1 depart Reno", "2 C1 deliver Elko"]), Set())
  expect carton.piece.late_movements() == [scan("1 C1 depart Reno")]
  expect carton.tell() == [scan("2 C1 deliver Elko")]
}

test "the movements that a false delivery hid come to light late" {
  var carton = LoneCarton {}
  carton.see(["1 C1 arrive Reno", "3 C1 depart Reno"])
  carton.piece.mark_told(scan("2 T1 deliver Wells"))
  carton.see(["4 C1 arrive Elko"])
  carton.piece.reveal_hidden_movements()
  carton.see(["5 C1 depart Elko"])
  expect carton.piece.late_movements() == [scan("3 C1 depart Reno"), scan("4 C1 arrive Elko")]
}
