// A message lists which scans apply to which cartons. The first two types here hold that one
// relation, turned each way: by carton to read a message's lists, and by scan to write them.
import ./messages { News, Update, lists }
import ./scans { Scan }

pub type ScansByCarton { scans: Map<Text, Set<Scan>> }

pub fn ScansByCarton.of(updates: [Update]) -> ScansByCarton {
  claim every carton: Text {
    every scan: Scan { result.has(carton, scan) == lists(updates, carton, scan) }
  }

  var listing = ScansByCarton { scans: Map() }
  for update in updates { listing.add(update) }

  listing
}

fn ScansByCarton.add(edit self, update: Update) {
  claim every carton: Text {
    every scan: Scan {
      @has(carton, scan)
        == ((old self).has(carton, scan) or (scan == update.scan and update.pieces.has(carton)))
    }
  }

  for position, next in update.pieces {
    invariant every carton: Text {
      every scan: Scan {
        @has(carton, scan)
          == ((old self).has(carton, scan)
            or (scan == update.scan and update.pieces[..position].has(carton)))
      }
    }

    @scans.get_or_insert(next, Set()).add(update.scan)
  }
}

pub fn ScansByCarton.has(self, carton: Str, scan: Scan) -> Bool {
  @scans.get(carton) is some(listed) and listed.has(scan)
}

pub fn ScansByCarton.about(self, carton: Str) -> Set<Scan> {
  claim every scan: Scan { result.has(scan) == @has(carton, scan) }

  @scans.get(carton) else Set()
}

pub type CartonsByScan { cartons: Map<Scan, List<Text>> }

pub spec fn CartonsByScan.has(self, carton: Str, scan: Scan) -> Bool {
  @cartons.get(scan) is some(listed) and listed.has(carton)
}

pub fn CartonsByScan.new() -> CartonsByScan { CartonsByScan { cartons: Map() } }

pub fn CartonsByScan.add(edit self, carton: Str, own: [Scan]) {
  claim every other: Text {
    every scan: Scan {
      @has(other, scan) == ((old self).has(other, scan) or (other == carton and own.has(scan)))
    }
  }

  for position, next in own {
    invariant every other: Text {
      every scan: Scan {
        @has(other, scan)
          == ((old self).has(other, scan) or (other == carton and own[..position].has(scan)))
      }
    }

    @cartons.get_or_insert(next, []).push(carton)
  }
}

// These are in order of time.
pub fn CartonsByScan.updates(self) -> List<Update> {
  claim every carton: Text {
    every scan: Scan { lists(result, carton, scan) == @has(carton, scan) }
  }

  var updates = @cartons.map((scan, listed) => Update { scan, pieces: listed })
  updates.sort_with((a, b) => a.scan.is_before(b.scan))
  updates
}

// What some news tells a customer, in a form in which each carton's share is quick to find.
pub type Marks =
  | report(scan: Scan, cartons: Set<Text>)
  | correction(withdrawn: ScansByCarton, added: ScansByCarton)

pub spec fn Marks.stand_for(self, news: News) -> Bool {
  every carton: Text {
    every scan: Scan {
      match self {
        :report(reported, cartons) => not news.withdraws(carton, scan)
          and news.asserts(carton, scan) == (scan == reported and cartons.has(carton))
        :correction(withdrawn, added) => news.withdraws(carton, scan) == withdrawn.has(carton, scan)
          and news.asserts(carton, scan) == added.has(carton, scan)
      }
    }
  }
}
