// These tests run the real main on a simulated network, disk and clock. The clock starts on
// 2027-03-01, just after 09:00 UTC.
import server/scenarios { checkpoint, kill, send_sigterm, start, udp_connect_to, write_bytes }

with scenarios

const nine_o_clock = 1_803_891_600

fn with_server(scenario: fn()) {
  scenarios.run(
    main,
    settings: ["--data", "data", "--monitors", "127.0.0.1:8091", "--listen", "127.0.0.1:8090"],
    () => {
      udp_connect_to("monitors", 8091)
      scenario()
    },
  )
}

// Sends text on the named connection, which stays open, and returns what arrives within a second.
fn send(connection: Str, text: Str) -> Text {
  write_bytes(connection, text, 1s).bytes().utf8_lossy()
}

fn send_datagram(text: Str) {
  expect write_bytes("monitors", text, 10ms).bytes().is_empty()
}

// Sends a request on a new connection, and returns the reply.
fn ask(request: Str) -> Text {
  reply = send("supervisor", "{request}\n")
  scenarios.close("supervisor")
  reply
}

test "repeated, late and malformed readings change nothing, even after a restart" {
  with_server(() => {
    send_datagram("n1 {nine_o_clock} 0.02")
    kill()
    start([])
    send_datagram("n1 {nine_o_clock} 9")
    send_datagram("n1 {nine_o_clock - 1} 9")
    send_datagram("n1 {nine_o_clock + 1} lots")
    expect ask("MONITORS") == "OK 1\nn1 time=2027-03-01T09:00:00Z level=0.02\n"
  })
}

test "a line that isn't a request closes the connection" {
  with_server(() => {
    reply = write_bytes("a", "DANCE\nMONITORS\n", 1s)
    expect reply.bytes() == "ERR bad_request\n" and reply.is_closed()
  })
}

test "a shutdown doesn't wait for an idle client" {
  with_server(() => {
    expect send("a", "MONITORS\n") == "OK 0\n"
    since = checkpoint()
    send_sigterm()
    expect since.exit_codes() == [0] and checkpoint().at - since.at < 1000
  })
}
