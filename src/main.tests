// These tests run the real main on a simulated network and clock.
import server/scenarios {
  checkpoint, run_command, send_sigterm, udp_connect_to, write_bytes, write_file,
}
import ./helpers { shipped_file }

with scenarios

fn with_server(scenario: fn()) {
  scenarios.run(
    main,
    settings: ["--listen", "127.0.0.1:8090", "--tables", "tables.json"],
    files: [("tables.json", shipped_file.utf8_lossy())],
    scenario,
  )
}

// Sends a datagram, and returns the reply, or an empty text if there's none.
fn send(terminal: Str, datagram: Str) -> Text {
  udp_connect_to(terminal, 8090)
  write_bytes(terminal, datagram, 1s).bytes().utf8_lossy()
}

fn request(id: Str, left: Str, right: Str) -> Text {
  "\{\"id\":\"{id}\",\"compare\":[\"{left}\",\"{right}\"]}"
}

test "a request that's sent again gets the same reply, whatever came in between" {
  with_server(() => {
    first = send("clerk", request("1", "Meena", "Meena"))
    expect first.starts_with(`{"id":"1","verdict":"match"`)
    expect send("clerk", "noise") == ""
    expect send("clerk", `{"compare":7}`).starts_with(`{"error":"bad_request"`)
    expect send("clerk", request("1", "Meena", "Meena")) == first
  })
}

test "terminals that ask at once each get their own reply" {
  with_server(() => {
    replies = simulate(only: [], () => {
      tasks.map_index(3, i => send("clerk-{i}", request("{i}", "Meena", "Meena")))
    })

    for i, reply in replies { expect reply.starts_with("\{\"id\":\"{i}\",\"verdict\"") }
  })
}

test "the server uses the tables that it was given" {
  with_server(() => {
    expect send("clerk", request("1", "Laxmi", "Lakshmi")).contains(`"how":"variant"`)
  })
}

test "the server won't start without valid tables" {
  with_server(() => {
    write_file("bad.json", `{"variants":[["kr","kumar"]]}`)
    bad = run_command("--listen 127.0.0.1:8091 --tables bad.json")
    expect bad.exit_code == 2 and bad.stderr.contains("needs a vowel")
    write_file("short.json", `{"titles":{"neutral":["a"]}}`)
    short = run_command("--listen 127.0.0.1:8091 --tables short.json")
    expect short.exit_code == 2 and short.stderr.contains("needs two or more letters")
    expect run_command("--listen 127.0.0.1:8091 --tables missing.json").exit_code == 2
  })
}

test "the server won't start with a bad ending" {
  with_server(() => {
    for source in [`{"endings":["a"]}`, `{"endings":["Bhai"]}`] {
      write_file("bad.json", source)
      expect run_command("--listen 127.0.0.1:8091 --tables bad.json").exit_code == 2
    }
  })
}

test "the server stops cleanly when it's told to" {
  with_server(() => {
    since = checkpoint()
    send_sigterm()
    expect since.exit_codes() == [0]
  })
}
