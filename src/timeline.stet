// One unit's own scans, in the order in which they happened.
import ./scans { Scan, is_in_order }

// The handlings and the deliveries are among `scans` too. They're listed again to be found quickly.
pub type Timeline {
  pub readonly scans: List<Scan> = [],
  pub readonly handlings: List<Scan> = [],
  pub readonly deliveries: List<Scan> = [],
}
  claim is_in_order(@scans) and is_in_order(@handlings) and is_in_order(@deliveries)
  claim every scan: Scan {
    @handlings.has(scan) == (@scans.has(scan) and scan.is_handling())
  }

  claim every scan: Scan {
    @deliveries.has(scan) == (@scans.has(scan) and scan.is_delivery())
  }

// Here and in history.stet, `last` is the latest scan that a search has passed. It's none at the
// beginning, when no scan has been passed.
pub spec fn is_after(scan: Scan, last: Scan?) -> Bool {
  last is not some(earlier) or earlier.precedes(scan)
}

pub fn Timeline.new() -> Timeline { Timeline {} }

// Returns the scan's position among the handlings, if it's one.
pub fn Timeline.add(edit self, scan: Scan) -> Int? {
  proved require not @scans.has(scan)
  claim every other: Scan {
    @scans.has(other) == ((old @scans).has(other) or other == scan)
  }

  claim (result is not none) == scan.is_handling()
  claim if result is some(position) {
    0 <= position < @handlings.size
      and @handlings == (old @handlings)[..position] + [scan] + (old @handlings)[position..]
  } else {
    @handlings == old @handlings
  }

  _ = insert_in_order(edit @scans, scan)
  if scan.is_delivery() { _ = insert_in_order(edit @deliveries, scan) }
  if scan.is_handling() { insert_in_order(edit @handlings, scan) } else { none }
}

// Returns the position that the scan had among the handlings, if it's one.
pub fn Timeline.remove(edit self, scan: Scan) -> Int? {
  proved require @scans.has(scan)
  claim every other: Scan {
    @scans.has(other) == ((old @scans).has(other) and other != scan)
  }

  claim (result is not none) == scan.is_handling()
  claim if result is some(position) {
    (old @handlings).get(position) == scan
      and @handlings == (old @handlings)[..position] + (old @handlings)[position + 1..]
  } else {
    @handlings == old @handlings
  }

  _ = remove_in_order(edit @scans, scan)
  if scan.is_delivery() { _ = remove_in_order(edit @deliveries, scan) }
  if scan.is_handling() { remove_in_order(edit @handlings, scan) } else { none }
}

pub fn Timeline.has(self, scan: Scan) -> Bool {
  claim result == @scans.has(scan)

  @scans.get(count_through(@scans, scan) - 1) == scan
}

pub fn Timeline.scan_after(self, last: Scan?) -> Scan? { @scans.get(count_through(@scans, last)) }

pub fn Timeline.handling_after(self, last: Scan) -> Scan? {
  @handlings.get(count_through(@handlings, last))
}

// The latest handling that's no later than `last`.
pub fn Timeline.handling_through(self, last: Scan?) -> read Scan? {
  from self
  claim if result is some(latest) { @handlings.has(latest) and not is_after(latest, last) }
  claim every scan in @handlings {
    is_after(scan, last) or (result is some(latest) and not latest.precedes(scan))
  }

  @handlings.get(count_through(@handlings, last) - 1)
}

// The latest delivery that's no later than `last`.
pub fn Timeline.delivery_through(self, last: Scan?) -> read Scan? {
  from self

  @deliveries.get(count_through(@deliveries, last) - 1)
}

pub fn Timeline.damage_after(self, last: Scan) -> List<Scan> {
  claim is_in_order(result)
  claim every scan: Scan {
    result.has(scan) == (@scans.has(scan) and scan.is_damage() and last.precedes(scan))
  }

  @scans[count_through(@scans, last)..].filter(scan => scan.is_damage())
}

// How many of the sorted scans are no later than `last`.
fn count_through(sorted: [Scan], last: Scan?) -> Int {
  proved require is_in_order(sorted)
  claim 0 <= result <= sorted.size
  claim every position, scan in sorted { (position >= result) == is_after(scan, last) }

  if last is some(passed) { sorted.partition_point(scan => not passed.is_before(scan)) } else { 0 }
}

// Returns the position that the scan is given.
fn insert_in_order(edit sorted: List<Scan>, scan: Scan) -> Int {
  proved require is_in_order(sorted) and not sorted.has(scan)
  claim is_in_order(sorted) and 0 <= result < sorted.size
  claim sorted == (old sorted)[..result] + [scan] + (old sorted)[result..]
  claim every other: Scan {
    sorted.has(other) == ((old sorted).has(other) or other == scan)
  }

  position = count_through(sorted, scan)
  sorted.insert(position, scan)
  position
}

// Returns the position that the scan had.
fn remove_in_order(edit sorted: List<Scan>, scan: Scan) -> Int {
  proved require is_in_order(sorted) and sorted.has(scan)
  claim is_in_order(sorted) and (old sorted).get(result) == scan
  claim sorted == (old sorted)[..result] + (old sorted)[result + 1..]
  claim every other: Scan {
    sorted.has(other) == ((old sorted).has(other) and other != scan)
  }

  position = count_through(sorted, scan) - 1
  _ = sorted.remove(position)
  position
}
