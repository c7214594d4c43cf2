// A few lines and the messages that they give, for the tests in which the exact text matters.
import ./servers { Post }

pub const s1_booking = `{"type":"book","shipment":"S1","customer":"acme","pieces":["carton:C1"]}`

pub const c1_arrival =
  `{"type":"arrive","at":"2025-01-06T09:00:00Z","unit":"carton:C1","place":"Reno"}`

pub const c1_delivery =
  `{"type":"deliver","at":"2025-01-06T14:00:00Z","unit":"carton:C1","place":"Elko"}`

pub const first_location = Post {
  key: "customer%3Aacme-1-94dbf847d47a2c277578aceffe3e809f1e4b2e21fe15504572fca2635b8248a7",
  body: `{"type":"location","to":{"customer":"acme"},"id":1,"shipment":"S1","scan":{"type":"arrive","at":"2025-01-06T09:00:00.000Z","unit":"carton:C1","place":"Reno"},"pieces":["carton:C1"]}`,
}

pub const first_delivered = Post {
  key: "customer%3Aacme-1-37e5f80fa1b8596c76cbe372679a7bdf53d3aa7619556e20ca622f8275c65366",
  body: `{"type":"delivered","to":{"customer":"acme"},"id":1,"shipment":"S1","scan":{"type":"deliver","at":"2025-01-06T14:00:00.000Z","unit":"carton:C1","place":"Elko"},"pieces":["carton:C1"]}`,
}
