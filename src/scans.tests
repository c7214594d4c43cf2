import ./shorthand { scan }

fn read(fields: Str) -> Scan {
  json.decode_strict<Scan>(`{"at":"2027-01-05T00:05:00Z",` + fields + `}`)
}

test "each kind of scan is read from JSON" {
  expect read(`"type":"load","unit":"carton:C1","into":"pallet:P1"`) == scan("5 C1 load P1")
  expect read(`"type":"unload","unit":"pallet:P1"`) == scan("5 P1 unload")
  expect read(`"type":"depart","unit":"trailer:T1","place":"Reno"`) == scan("5 T1 depart Reno")
  expect read(`"type":"arrive","unit":"trailer:T1","place":"Elko"`) == scan("5 T1 arrive Elko")
  expect read(`"type":"damage","unit":"carton:C1","note":"wet"`) == scan("5 C1 damage wet")
  expect read(`"type":"deliver","unit":"carton:C1","place":"Shop"`) == scan("5 C1 deliver Shop")
}

test "a scan that makes no sense is refused" {
  fields = each(
    `"type":"load","unit":"pallet:P1","into":"pallet:P1"`,
    `"type":"load","unit":"trailer:T1","into":"carton:C1"`,
    `"type":"unload","unit":"crate:1"`,
    `"type":"unload","unit":"carton:"`,
    `"type":"arrive","unit":"trailer:T1"`,
    `"type":"arrive","unit":"trailer:T1","place":" "`,
    `"type":"damage","unit":"carton:C1","notes":"wet"`,
    `"type":"fly","unit":"trailer:T1"`,
  )
  expect read(fields) fails json.Error { .. }
}

test "scans with the same time follow the order of a stop at a dock" {
  in_order = [
    "4 T1 depart Reno", "5 T1 arrive Elko", "5 P1 damage wet", "5 P1 unload", "5 C1 load P1",
    "5 C1 load P2", "5 C2 load P1", "5 C1 deliver Elko", "5 T1 depart Elko", "6 T1 arrive Ely",
  ]
  (i, j) = (each(0..in_order.size), each(0..in_order.size))
  expect scan(in_order[i]).is_before(scan(in_order[j])) == (i < j)
}
