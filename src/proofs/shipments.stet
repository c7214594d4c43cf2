part of shipments

proof fn marking_keeps_step(before: Shipment, after: Shipment, news: News) {
  require before.is_in_step() and (news.is_alert() or before.is_due(news))
  require after.story == before.story + [news] and after.pieces.size == before.pieces.size
  require after.is_flagged
    == if news.is_alert() { news is :separated(_) } else { before.is_flagged }
  require every index, piece in after.pieces { piece.is_marked_by(before.pieces[index], news) }
  claim after.is_in_step()

  prove every index, piece in after.pieces {
    every scan: Scan {
      piece.is_believed(scan)
        == (news.asserts(piece.carton, scan)
          or (before.pieces[index].is_believed(scan) and not news.withdraws(piece.carton, scan)))
    }
  }

  prove after.story[..after.story.size - 1] == before.story
  prove every index, piece in after.pieces {
    piece.is_believed_delivered()
      == if news is :correction(_) | :delivered(_) | :partly_delivered(_) {
        any step in before.pieces[index].steps {
          step.scan.action.value is :deliver(_)
            and (step.status is :told or news.asserts(piece.carton, step.scan))
        }
      } else {
        before.pieces[index].is_believed_delivered()
      }
  }
}
