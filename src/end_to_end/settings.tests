// Which configs are accepted, and what becomes of a customer who is left out of one.
import server/scenarios { CommandResult, run_command }
import ../main { command, run_in, run_quietly, with_config }
import ./helpers/configs { Config, Entry, printing, write_config }
import ./helpers/lines { booking_line, scan_lines }
import ./helpers/samples { c1_delivery, s1_booking }

const after_schemes: List<Text> = [
  "acme.test", "[::1]:9/ws", "127.0.0.1:9/ws", "127.0.0.1:9/status",
  "acme.test/?from=ws://a&to=http://b",
]

fn each_url(schemes: [Str]) -> Text { "{each(schemes)}://{each(after_schemes)}" }

test "a mistake in the config is named" with scenarios {
  (name, value) = each(("queue_size", 0), ("interval_ms", -1), ("queue", 5))
  with_config(printing(["\"{name}\":{value}"]), () => {
    result = run_command(command)
    expect result.exit_code == 2 and result.stderr.contains(name)
  })
}

test "any http or https URL is accepted as a send_to, even in capitals" with scenarios {
  entry = Entry { send_to: each_url(["http", "https", "HTTP", "hTTpS"]) }
  config = each(
    Config { acme: entry },
    Config { dispatchers: entry },
    Config { dispatchers: entry, acme: Entry { send_to: "https://127.0.0.1:9/status" } },
  )
  with_config(config, () => { expect run_command(command) == CommandResult {} })
}

test "any other send_to but stdout is refused by name, before any input is used" with scenarios {
  schemes: List<Str> = [
    "ws", "wss", "WS", "Wss", "ftp", "file", "h2c", "httpx", "http+unix", "shttp", "stdout", "",
  ]
  entry = Entry { send_to: if each(true, false) { each_url(schemes) } else { "fax" } }
  (config, recipient) = each(
    (Config { acme: entry }, "customer:acme"),
    (Config { dispatchers: entry }, "dispatchers"),
    (Config { dispatchers: entry, acme: none }, "dispatchers"),
  )
  with_config(config, () => {
    refusal = CommandResult {
      exit_code: 2,
      stderr: "freight: the send_to of {recipient} must be stdout, or an http or https URL\n",
    }

    expect run_command(command) == refusal and run_in("data", [s1_booking, c1_delivery]) == refusal
  })
}

test "locations has to be true or false" with scenarios {
  value = each(`"no"`, `"false"`, "0", "null", "[]")
  with_config(printing(["\"locations\":{value}"]), () => {
    result = run_command(command)
    expect result.exit_code == 2 and result.stdout == "" and result.stderr.contains("locations")
  })
}

test "the dispatchers have no setting for locations" with scenarios {
  value = each("false", "true", "null")
  with_config(Config { dispatchers: Entry { settings: ["\"locations\":{value}"] } }, () => {
    result = run_command(command)
    expect result.exit_code == 2 and result.stdout == ""
    expect result.stderr.contains("the name at column 36 isn't allowed here")
  })
}

test "a customer who is left out of the config for a while loses nothing" with scenarios {
  with_config(printing(), () => {
    expect run_quietly(booking_line("S1", "acme", ["C1"])).is_empty()
    write_config(Config { acme: none })
    expect run_command(command) == CommandResult {}
    expect run_command(command, input: scan_lines(["1 C1 deliver Shop"])).stdout == ""
    expect run_command(command).stderr
      .contains("isn't in the config, so their messages are being kept")

    write_config(printing())
    expect run_quietly("") == ["1 S1 delivered: 1 C1 deliver Shop (C1)"]
    expect run_quietly("").is_empty()
  })
}

test "a customer who comes back to the config catches up, and their numbers go on" with scenarios {
  with_config(printing(), () => {
    input = booking_line("S1", "acme", ["C1"]) + scan_lines(["2 C1 arrive Reno"])
    expect run_quietly(input) == ["1 S1 location: 2 C1 arrive Reno (C1)"]

    write_config(Config { acme: none })
    expect run_quietly(scan_lines(["3 C1 depart Reno", "4 C1 damage wet", "5 C1 deliver Elko"]))
      .is_empty()

    write_config(printing())
    expect run_quietly("")
      == ["2 S1 damage: 4 C1 damage wet (C1)", "3 S1 delivered: 5 C1 deliver Elko (C1)"]
  })
}
