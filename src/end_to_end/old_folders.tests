// Data folders that older versions wrote.
import server/scenarios { CommandResult, Peers, run_command, write_file }
import ../main { command, run_quietly, with_config }
import ./helpers/configs { posting, printing }
import ./helpers/lines { revision_line }
import ./helpers/samples { first_location }
import ./helpers/servers { Servers, accepted_by, heard_by, posts }

with Peers = Servers {}

// This was written by a version whose keys had no SHA-256, while both servers were down.
const old_journal_line = `37484819 [{"booked":{"shipment":"S1","customer":"acme","pieces":["carton:C1","carton:C2"]}},{"scanned":{"type":"arrive","at":"2025-01-06T09:00:00.000Z","unit":"carton:C1","place":"Reno"}},{"queued":{"type":"location","to":{"customer":"acme"},"id":1,"shipment":"S1","scan":{"type":"arrive","at":"2025-01-06T09:00:00.000Z","unit":"carton:C1","place":"Reno"},"pieces":["carton:C1"]}},{"queued":{"type":"separated","to":"dispatchers","id":1,"shipment":"S1","last_seen":[{"scan":{"type":"arrive","at":"2025-01-06T09:00:00.000Z","unit":"carton:C1","place":"Reno"},"pieces":["carton:C1"]}],"never_seen":["carton:C2"]}}]`

// This was written by a version that left P1 in T1, and so said that C2 was delivered at Wells.
const misleading_journal: List<Text> = [
  `54e50646 [{"scanned":{"type":"load","at":"2027-01-05T00:02:00.000Z","unit":"pallet:P1","into":"trailer:T1"}},{"scanned":{"type":"deliver","at":"2027-01-05T00:03:00.000Z","unit":"trailer:T1","place":"Elko"}},{"booked":{"shipment":"S2","customer":"acme","pieces":["carton:C2"],"revision":1}},{"scanned":{"type":"load","at":"2027-01-05T00:04:00.000Z","unit":"carton:C2","into":"pallet:P1"}},{"scanned":{"type":"depart","at":"2027-01-05T00:05:00.000Z","unit":"trailer:T1","place":"Reno"}},{"queued":{"type":"location","to":{"customer":"acme"},"id":1,"shipment":"S2","scan":{"type":"depart","at":"2027-01-05T00:05:00.000Z","unit":"trailer:T1","place":"Reno"},"pieces":["carton:C2"]}},{"scanned":{"type":"deliver","at":"2027-01-05T00:06:00.000Z","unit":"trailer:T1","place":"Wells"}},{"queued":{"type":"delivered","to":{"customer":"acme"},"id":2,"shipment":"S2","scan":{"type":"deliver","at":"2027-01-05T00:06:00.000Z","unit":"trailer:T1","place":"Wells"},"pieces":["carton:C2"]}},{"scanned":{"type":"load","at":"2027-01-05T00:07:00.000Z","unit":"pallet:P1","into":"trailer:T2"}},{"scanned":{"type":"depart","at":"2027-01-05T00:08:00.000Z","unit":"trailer:T2","place":"Elko"}},{"scanned":{"type":"deliver","at":"2027-01-05T00:09:00.000Z","unit":"carton:C2","place":"Ely"}}]`,
  `ff81ad34 [{"sent":{"to":{"customer":"acme"},"id":1,"at":"2027-01-08T05:28:58.831563Z"}}]`,
  `8f68e31a [{"sent":{"to":{"customer":"acme"},"id":2,"at":"2027-01-08T05:28:58.831668Z"}}]`,
]

test "the messages that an older version queued are keyed by their bodies too" with scenarios {
  with_config(posting(), () => {
    write_file("data/journal", "{old_journal_line}\n")
    expect run_command(command) == CommandResult {}
    expect posts(accepted_by("acme")) == [first_location]
    expect posts(accepted_by("dispatchers")) is [alert]
      and alert.key
        == "dispatchers-1-1c2a3772747cc5fd9bc3f7c4aa7ebb226dbdf3b0f5244151ca8d3b91364c5da5"
  })
}

test "a booking in an older version's journal is revision 1" with scenarios {
  with_config(posting(), () => {
    write_file("data/journal", "{old_journal_line}\n")
    expect run_command(command, input: revision_line("S1", 1, ["C2"])).exit_code == 1
    expect run_command(command, input: revision_line("S1", 2, ["C2"])) == CommandResult {}
    expect heard_by("acme") is [_, correction] and correction.starts_with("2 S1 correction: not")
  })
}

test "whoever an older version told of a false delivery is put right at the start" with scenarios {
  with_config(printing(), () => {
    write_file("data/journal", misleading_journal.join("\n") + "\n")
    expect run_quietly("") == [
      "3 S2 correction: not 5 T1 depart Reno (C2), not 6 T1 deliver Wells (C2), 8 T2 depart Elko (C2)",
      "4 S2 delivered: 9 C2 deliver Ely (C2)",
    ]
    expect run_quietly("").is_empty()
  })
}
