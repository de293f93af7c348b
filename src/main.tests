// These tests run the real main on a simulated network and clock.
import server/scenarios { checkpoint, send_sigterm, udp_connect_to, write_bytes }
import ./device { pack, puzzle_of }

with scenarios

fn with_server(scenario: fn()) {
  scenarios.run(main, settings: ["--listen", "127.0.0.1:8090"], scenario)
}

// Returns the reply, which is empty if none arrives within a second.
fn send(name: Str, datagram: [u8]) -> List<u8> {
  udp_connect_to(name, 8090)
  write_bytes(name, datagram, 1s).bytes()
}

test "a request that isn't padded is refused, under its own id" {
  with_server(() => {
    expect send("a", concat(["OGH?abcd", [1, 0, 1, 1]])) == concat(["OGH!abcd", [1, 4, 2]])
  })
}

test "a datagram that isn't a request gets no reply" {
  with_server(() => {
    expect send("a", "OGH?abcd").is_empty()
    expect send("a", "GET / HTTP/1.1\r\n\r\n").is_empty()
    expect send("a", "OGH!".repeat(200)).is_empty()
  })
}

// Only the given row has a mark, so that's where the hint is.
fn ask_for_nudge(name: Str, row: Int) -> List<u8> {
  marks = ["#.. ... ...", "... .#. ...", "... ... ..#"][row]
  send(name, pack(puzzle_of("#xx x#x xx#", marks), 0, id: "id-{row}"))
}

fn nudge_toward(row: Int) -> List<u8> { concat(["OGH!id-{row}", [1, 0, 0, u8(row)]]) }

test "devices that ask at the same time each get their own hint" {
  with_server(() => {
    replies =
      simulate(only: [], () => tasks.map_index(3, row => ask_for_nudge("device-{row}", row)))
    expect replies == [nudge_toward(0), nudge_toward(1), nudge_toward(2)]
  })
}

test "asking again gives the same hint, whatever came in between" {
  with_server(() => {
    expect ask_for_nudge("a", 1) == nudge_toward(1)
    expect send("a", "noise").is_empty()
    expect ask_for_nudge("a", 2) == nudge_toward(2)
    expect ask_for_nudge("a", 1) == nudge_toward(1)
  })
}

test "the server stops at once when it's told to" {
  with_server(() => {
    since = checkpoint()
    send_sigterm()
    expect since.exit_codes() == [0] and checkpoint().at - since.at < 1000
  })
}

test "a receive that brings nothing is tried again, and a broken socket is a failure" {
  socket = net.listen_udp("127.0.0.1", 8090)
  Udp.receive.answer_next(each(:refused, :timed_out))
  Udp.receive.answer_next(each(:closed, :malformed))
  expect tasks.within(1s, () => serve(socket)) == :whole(false)
  expect Udp.receive.calls.size == 2
}
