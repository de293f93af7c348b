// These tests run the real main on a simulated network and clock.
import server/scenarios { checkpoint, send_sigterm, udp_connect_to, write_bytes }

with scenarios

fn with_server(scenario: fn()) {
  scenarios.run(main, settings: ["--listen", "127.0.0.1:8090"], scenario)
}

// Returns the reply, which is empty if none arrives within a second.
fn send(device: Str, datagram: [u8]) -> List<u8> {
  udp_connect_to(device, 8090)
  write_bytes(device, datagram, 1s).bytes()
}

test "a request that isn't padded is refused, under its own id" {
  with_server(() => {
    expect send("a", concat(["OGH?abcd", [1, 0, 1, 1]])) == concat(["OGH!abcd", [1, 4, 2]])
  })
}

test "a datagram that isn't a request gets no reply" {
  with_server(() => {
    expect send("a", "OGH?abcd").is_empty()
    expect send("a", "GET / HTTP/1.1\r\n\r\n").is_empty()
    expect send("a", "OGH!".repeat(200)).is_empty()
  })
}

test "the server stops at once when it's told to" {
  with_server(() => {
    since = checkpoint()
    send_sigterm()
    expect since.exit_codes() == [0] and checkpoint().at - since.at < 1000
  })
}
