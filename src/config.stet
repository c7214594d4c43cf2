// The command line, and the config file that it names.
import cli
import format
import json { Json }
import settings
import system
import ./messages { Preferences, Recipient }

// Reads bookings and scans from standard input, and sends status messages for each shipment.
pub data Options {
  config: cli.File,  // a JSON file that lists the customers and the dispatchers
  data: cli.File,    // the folder in which to keep the history and the queues
}

pub Options is cli.Cli { config as "CONFIG", data as "DATA" }

data ConfigFile is Json { dispatchers: Entry, customers: Map<Text, CustomerEntry> }
data CustomerEntry { entry: format.Flat<Entry>, locations: Bool = true }
data Entry { send_to: system.Setting, queue_size: QueueSize = 100, interval_ms: Interval = 0 }
type QueueSize = Size where it >= 1
type Interval = Int where it >= 0

// How one recipient's messages are sent.
pub data Route {
  to: Recipient,
  destination: Destination,
  interval: Duration,
  preferences: Preferences,
}

pub type Destination = stdout | webhook(Url)

pub data BadDestination { to: Recipient }

pub BadDestination is Shown {
  fn text(self) -> LogLine {
    "the send_to of {@to.label()} must be stdout, or an http or https URL"
  }
}

spec fn Entry.is_stdout_or_http(self) -> Bool {
  scheme = @send_to.cut(':').0
  @send_to == "stdout"
    or scheme.equals_no_case_ascii("http")
    or scheme.equals_no_case_ascii("https")
}

pub fn load_routes() -> List<Route> {
  claim if succeeds {
    last settings.load<ConfigFile> returned loaded
      and loaded.dispatchers.is_stdout_or_http()
      and every _, customer in loaded.customers { customer.entry.value.is_stdout_or_http() }
  }

  file = settings.load(() => settings.read_json<ConfigFile>(cli.given<Options>().config.path()))
  var routes: List<Route> = [route(:dispatchers, file.dispatchers, wants_locations: true)]
  for name, customer in file.customers {
    routes.push(route(:customer(name), customer.entry.value, customer.locations))
  }

  routes
}

fn route(to: Recipient, entry: Entry, wants_locations: Bool) -> Route {
  destination: Destination = if entry.send_to == "stdout" {
    :stdout
  } else {
    :webhook(parse_http_url(entry.send_to) else fail BadDestination { to })
  }

  Route {
    to,
    destination,
    interval: Duration.from_ms(entry.interval_ms),
    preferences: Preferences { queue_size: entry.queue_size, wants_locations },
  }
}

// The scheme is checked first, since settings.parse_url turns ws and wss into http and https.
fn parse_http_url(address: system.Setting) -> Url? {
  is_http =
    address.starts_with_no_case_ascii("http://") or address.starts_with_no_case_ascii("https://")
  if is_http { settings.parse_url(address) } else { none }
}
