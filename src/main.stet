// name-verdicts --listen HOST:PORT --tables FILE
//
// A UDP server that judges whether two written names could be the same. Each request is one
// datagram, and so is its reply. Nothing is kept between them, and no name is ever logged.

import cli
import cores
import io
import net
import serving
import tasks
import ./protocol
import ./tables { Tables }

// This is all that UDP can carry, so a name that's too long gets an error, and not silence.
const max_datagram_size = 65_535

// Under overload a request is dropped after this long, since its terminal will have asked again.
const max_delay = 2s

data Datagram { sender: net.Peer, bytes: List<u8> }

fn next_datagram(socket: net.Socket) -> tasks.Next<Datagram> {
  var bytes = List<u8>()
  match Udp.receive(socket, edit bytes, max_datagram_size) {
    :ok(_, sender) => :ok(Datagram { sender, bytes })
    :refused | :timed_out => :not_yet
    :closed | :canceled | :malformed => :done
  }
}

// Crafted names can take tens of milliseconds, so the work is kept off the core that receives.
fn handle_datagram(tables: Tables, socket: net.Socket, datagram: Datagram) {
  // A reply is about someone's name, so it goes only to the terminal that asked.
  claim before Udp.reply(_, peer, bytes) {
    peer == datagram.sender and any protocol.answer(_, asked) returned some(reply) {
      asked == datagram.bytes and bytes == reply.bytes
    }
  }

  // No name is logged, or kept in a file.
  claim never uses Log
  claim never uses Stdout
  claim never uses files

  answered = tasks.limit_waits(max_delay, () => {
    cores.compute(() => protocol.answer(tables, datagram.bytes))
  })

  some(some(reply)) = answered else return
  _ = Udp.reply(socket, datagram.sender, reply)  // If it isn't sent, the terminal asks again.
}

// Returns true if it was canceled, and false if the socket failed.
fn serve(tables: Tables, socket: net.Socket) -> Bool {
  tasks.workers<Datagram>(
    limits: tasks.request_limits,
    () => next_datagram(socket),
    datagram => handle_datagram(tables, socket, datagram),
  )
  tasks.is_canceled()
}

data Options is cli.Cli {
  listen: net.Address,  // where terminals send their requests
  tables: cli.File,     // the JSON file of titles, abbreviations, spelling variants and endings
}

// The exit code is 2 for a bad option or table, and 1 for any other failure.
fn main() -> u8 {
  options = cli.read<Options>("name-verdicts") catch e { return cli.report(e) }
  loaded = tables.parse(io.read(options.tables.path())) catch e {
    return io.report(2, "name-verdicts: can't use the tables: {e}")
  }

  _serving = serving.begin()
  socket = net.listen_udp(options.listen.host, options.listen.port)
  Console.line("listening on {options.listen}")
  was_told_to_stop =
    tasks.cancel_when(() => serve(loaded, socket), () => { _ = Signal.wait_for_term() })
  if was_told_to_stop { 0 } else { io.report(1, "name-verdicts: the socket failed") }
}
