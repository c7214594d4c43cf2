// The configs that the worker is run with.
import json
import server/scenarios { peer_address, write_file }

// Each of the settings is a member of a JSON object, such as `"queue_size":1`, and may be wrong.
pub data Entry { send_to: Text = "stdout", settings: List<Text> = [] }

pub data Config { dispatchers: Entry = Entry {}, acme: Entry? = Entry {}, bolt: Entry? = none }

pub const locations_off = `"locations":false`
pub const one_a_minute = `"interval_ms":60000`

// Everything is printed, and acme is the only customer.
pub fn printing(acme_settings: List<Text> = []) -> Config {
  Config { acme: Entry { settings: acme_settings } }
}

pub fn printing_with_bolt() -> Config { Config { bolt: Entry {} } }

// Everyone has a server. Acme is slow, and bolt is quick.
pub fn posting(acme_queue_size: Int = 1, acme_locations: Bool = true) -> Config {
  Config {
    dispatchers: Entry { send_to: peer_address("dispatchers") },
    acme: Entry {
      send_to: peer_address("acme"),
      settings: [
        "\"queue_size\":{acme_queue_size}",
        `"interval_ms":5000`,
        "\"locations\":{acme_locations}",
      ],
    },
    bolt: Entry { send_to: peer_address("bolt"), settings: [`"interval_ms":200`] },
  }
}

fn object(members: [Text]) -> Text { "\{{members.join(",")}}" }

fn Entry.as_member(self, name: Str) -> Text {
  var members: List<Text> = ["\"send_to\":{json.encode(@send_to)}"]
  members.extend(@settings)
  "\"{name}\":{object(members)}"
}

pub fn config_text(config: Config) -> Text {
  var customers = List<Text>()
  if config.acme is some(entry) { customers.push(entry.as_member("acme")) }
  if config.bolt is some(entry) { customers.push(entry.as_member("bolt")) }
  object([config.dispatchers.as_member("dispatchers"), "\"customers\":{object(customers)}"])
}

pub fn write_config(config: Config) { write_file("config.json", config_text(config)) }
