// What the dispatchers should hear next about a shipment.
part of shipments

// What the dispatchers should hear next.
pub fn Shipment.next_alert(self) -> News? {
  claim (result is none) == @owes_no_alert()
  claim if result is some(news) {
    if separation.are_any_apart(@pieces) { news is :separated(_) } else { news is :reunited(_) }
  }

  // An alert says where each piece was last seen.
  claim if result is some(:separated(alert) | :reunited(alert)) {
    (every piece in @pieces {
      every scan: Scan {
        lists(alert.last_seen, piece.carton, scan) == (piece.latest_place() == scan)
      }
    })
      and every piece in @pieces {
        alert.never_seen.has(piece.carton) == (piece.latest_place() is none)
      }
  }

  is_separated = separation.are_separated(@pieces)
  if is_separated == @is_flagged { return none }

  seen = @listing(piece => if piece.last_seen() is some(step) { [step.scan] } else { [] })
  alert = Alert {
    last_seen: seen.updates(),
    never_seen: @pieces.filter(piece => piece.last_seen() is none).map(piece => piece.carton),
  }

  if is_separated { :separated(alert) } else { :reunited(alert) }
}
