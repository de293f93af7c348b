// gentle-hint --listen HOST:PORT
//
// Answers each datagram that holds a picture logic puzzle with one that holds a hint. It keeps
// nothing between datagrams, so a device that hears nothing just asks again.

import cli
import io
import net
import serving
import tasks
import ./reply

// Any datagram is read, so that a puzzle that's too large gets a refusal and not silence.
const max_datagram_size = 65_535

// Nothing is sent except by `answer`.
claim never uses Udp except [net.listen_udp, Udp.receive, answer]

data Options is cli.Cli {
  listen: net.Address,  // where devices send their puzzles
}

data Datagram { sender: net.Peer, bytes: List<u8> }

fn next_datagram(socket: net.Socket) -> tasks.Next<Datagram> {
  var bytes = List<u8>()
  match Udp.receive(socket, edit bytes, max_datagram_size) {
    :ok(_, sender) => :ok(Datagram { sender, bytes })
    :refused | :timed_out => :not_yet
    :closed | :canceled | :malformed => :done
  }
}

fn answer(socket: net.Socket, datagram: Datagram) {
  claim never panics
  claim never uses Udp except [Udp.reply]

  // A request gets one reply, which goes to its sender, depends on nothing else and is no longer.
  claim Udp.reply.calls.size == if reply.to(datagram.bytes) is none { 0 } else { 1 }
  claim before Udp.reply(_, peer, sent) {
    peer == datagram.sender
      and reply.to(datagram.bytes) == sent
      and sent.size <= datagram.bytes.size
  }

  bytes = reply.to(datagram.bytes) else return

  // A reply that can't be sent is like one that's lost on the way.
  _ = Udp.reply(socket, datagram.sender, bytes)
}

// `answer` is proved to end without a panic, but not to be quick, and the proof takes the socket's
// calls on trust. So each datagram gets a task with a limit on its CPU time, which costs only that
// reply if it's stopped. Returns true if it was canceled, and false if the socket failed.
fn serve(socket: net.Socket) -> Bool {
  tasks.workers<Datagram>(
    limits: tasks.request_limits,
    () => next_datagram(socket),
    datagram => {
      // Answering twice would send a victim more than a forger sent.
      claim answer.calls.size == 1
      claim before answer(_, answered) { answered == datagram }

      answer(socket, datagram)
    },
  )
  tasks.is_canceled()
}

fn main() -> u8 {
  Options { listen: address } = cli.read<Options>("gentle-hint")
  _serving = serving.begin()
  socket = net.listen_udp(address.host, address.port)
  port = LocalPort.of_socket(socket) else return io.report(1, "gentle-hint: the socket failed")
  Console.line("listening on {address.line_with_port(port)}")
  was_told_to_stop = tasks.cancel_when(() => serve(socket), () => { _ = Signal.wait_for_term() })
  if was_told_to_stop { 0 } else { io.report(1, "gentle-hint: the socket failed") }
}
