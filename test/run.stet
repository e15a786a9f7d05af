// A check of the built server over a real socket. It starts in an empty folder, with the program's
// path in PROGRAM and a free port in PORT.
import exec
import io
import net
import settings
import tasks

const tables: [u8] = embed "../tables.json"

fn ask(socket: net.Socket, request: Str) -> Text {
  if Udp.write(socket, request) is not :sent { panic("a request wasn't sent") }
  var reply = List<u8>()
  received = tasks.limit_waits(10s, () => Udp.receive(socket, edit reply, 65_535))
  if received is not :ok(_, _) { panic("a request got no reply") }
  reply.utf8_lossy()
}

fn check_reply(socket: net.Socket, left: Str, right: Str, expected: Str) {
  reply = ask(socket, "\{\"id\":\"1\",\"compare\":[\"{left}\",\"{right}\"]}")
  if not reply.contains(expected) { panic("expected {expected}, and got {reply}") }
}

// Parts that all pair with each other, alone and joined, are the search's worst case.
fn check_largest_requests(socket: net.Socket) {
  longest = "{"a".repeat(32)} ".repeat(11) + "a".repeat(37)
  check_reply(socket, longest, longest, `"verdict":"match"`)

  initials = "b bb bbb bbbb bbbbbb {"b".repeat(30)} ".repeat(2)
  check_reply(socket, initials, initials, `"reason":"initials_only"`)

  // A line of 400 bytes can hold two such names, which takes two searches.
  line = "{initials}S/O {initials}".pad_end(400)
  check_reply(socket, line, line, `"comparison":{"verdict":"needs_review","reason":"initials_only"`)

  // Every part pairs with every other by an ending, in the applicant's name and the relative's.
  bare = "{"a".repeat(11)} ".repeat(12)
  ended = bare.replace(" ", "bhai ")
  check_reply(socket, "{ended}S/O {ended}", "{bare}S/O {bare}", `{"id":"1","verdict":"match"`)

  // The same by a first word, and by a slip or an initial that could hide it.
  for (short, long) in [(" ram", " ramkumar"), (" k kamal", " k kamala")] {
    count = 12 / short.count(" ")
    (left, right) = (short.repeat(count), long.repeat(count))
    check_reply(socket, "{left} S/O{left}", "{right} S/O{right}", `"reason":"doubtful_pairing"`)
  }

  // Twelve names on each side make the most pairs.
  word = "a".repeat(15)
  aliased = "{"{word}@".repeat(11)}{word} S/O{" {word}".repeat(12)}".pad_end(400, 'a')
  check_reply(socket, aliased, aliased, `{"id":"1","verdict":"match"`)

  check_reply(socket, "a ".repeat(13), "Meena", `"error":"too_many_parts"`)

  // The datagram is close to the most that UDP can carry.
  check_reply(socket, "a".repeat(65_000), "Meena", `"error":"name_too_long"`)
}

fn main() {
  program = Env.get("PROGRAM") else panic("PROGRAM isn't set")
  port = settings.port("PORT") else panic("PORT isn't set")
  io.save("tables.json", tables)
  command = exec.any_program(program, ["--listen", "127.0.0.1:{port}", "--tables", "tables.json"])
  :started(server) = exec.start(command, exec.Start { output: :pipe, error: :inherit })
    else panic("the server didn't start")
  if Exec.stream(server, :output)?.next() is none { panic("the server didn't start") }
  :ok(socket) = Udp.connect("127.0.0.1", port) else panic("there's no socket")

  check_reply(socket, "Meena", "Mina", `"verdict":"match"`)
  check_largest_requests(socket)

  // A burst small enough for the socket's buffer, so that none of it is lost.
  _ = tasks.map_index(50, i => {
    :ok(terminal) = Udp.connect("127.0.0.1", port) else panic("there's no socket")
    name = "Meena{"h".repeat(i)}"
    check_reply(terminal, name, name, "\"left\":[\"{name}\"]")
  })

  if exec.stop(server, :term, 10s) is not :exited(0) { panic("the server didn't stop cleanly") }
}
