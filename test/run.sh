#!/bin/sh
# Checks the exact messages that the built program, $PROGRAM, prints. It runs in an empty folder.
set -e

echo '{"dispatchers": {"send_to": "stdout"}, "customers": {"acme": {"send_to": "stdout"}}}' > config.json
"$PROGRAM" config.json data > out <<'END'
{"type":"book","shipment":"S1","customer":"acme","pieces":["carton:C1","carton:C2"]}
{"type":"load","at":"2025-01-06T08:00:00Z","unit":"carton:C1","into":"pallet:P1"}
{"type":"load","at":"2025-01-06T08:30:00Z","unit":"pallet:P1","into":"trailer:T1"}
{"type":"depart","at":"2025-01-06T09:00:00Z","unit":"trailer:T1","place":"Reno"}
{"type":"load","at":"2025-01-06T08:01:00Z","unit":"carton:C2","into":"pallet:P1"}
{"type":"deliver","at":"2025-01-06T14:00:00Z","unit":"pallet:P1","place":"Elko"}
END

cat > expected <<'END'
{"type":"correction","to":{"customer":"acme"},"id":2,"shipment":"S1","withdrawn":[],"added":[{"scan":{"type":"depart","at":"2025-01-06T09:00:00.000Z","unit":"trailer:T1","place":"Reno"},"pieces":["carton:C2"]}],"is_delivered":false}
{"type":"delivered","to":{"customer":"acme"},"id":3,"shipment":"S1","scan":{"type":"deliver","at":"2025-01-06T14:00:00.000Z","unit":"pallet:P1","place":"Elko"},"pieces":["carton:C1","carton:C2"]}
{"type":"location","to":{"customer":"acme"},"id":1,"shipment":"S1","scan":{"type":"depart","at":"2025-01-06T09:00:00.000Z","unit":"trailer:T1","place":"Reno"},"pieces":["carton:C1"]}
{"type":"reunited","to":"dispatchers","id":2,"shipment":"S1","last_seen":[{"scan":{"type":"depart","at":"2025-01-06T09:00:00.000Z","unit":"trailer:T1","place":"Reno"},"pieces":["carton:C1","carton:C2"]}],"never_seen":[]}
{"type":"separated","to":"dispatchers","id":1,"shipment":"S1","last_seen":[{"scan":{"type":"depart","at":"2025-01-06T09:00:00.000Z","unit":"trailer:T1","place":"Reno"},"pieces":["carton:C1"]}],"never_seen":["carton:C2"]}
END
LC_ALL=C sort out | diff expected -
