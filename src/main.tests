// Scenes on the server's process and its connections. Each feature has its own in scenes/, where
// harness.tests has what they share.
import server/scenarios { checkpoint, send_sigterm, wait, write_bytes }
import ./scenes/harness { anns_token, ask, nine_to_five, send, two_zones, with_site }

with scenarios

test "nothing is answered before a supervisor's token" {
  with_site(nine_to_five, () => {
    first_line = each("STATUS", "LOGIN", "LOGIN ", "LOGIN ann", "LOGIN {anns_token}0")
    reply = write_bytes("a", "{first_line}\nSTATUS\n", 1s)
    expect reply.bytes() == "ERR denied\n" and reply.is_closed()
  })
}

test "a line that isn't a request closes the connection" {
  with_site(nine_to_five, () => {
    line = each("DANCE", "status", "STATUS north", "HISTORY", "")
    reply = write_bytes("a", "LOGIN {anns_token}\n{line}\nMONITORS\n", 1s)
    expect reply.bytes() == "OK\nERR bad_request\n" and reply.is_closed()
  })
}

test "lines can end with a carriage return and a line feed" {
  with_site(two_zones, () => {
    expect send("a", "LOGIN {anns_token}\r\nHISTORY north\r\n") == "OK\nOK 0\n"
  })
}

test "a line can have 1,024 bytes, and no more" {
  with_site(two_zones, () => {
    expect ask("HISTORY ".pad_end(1_024, 'x')) == "ERR unknown_zone\n"
    expect ask("HISTORY ".pad_end(1_025, 'x')) == "ERR bad_request\n"
  })
}

test "a connection is closed after ten idle minutes, with nothing sent" {
  with_site(two_zones, () => {
    expect send("a", "LOGIN {anns_token}\n") == "OK\n"
    for (pause, is_closed) in [(595s, false), (9s, true)] {
      wait(pause)
      reply = write_bytes("a", "", 10ms)
      expect reply.bytes().is_empty() and reply.is_closed() == is_closed
    }
  })
}

test "a shutdown doesn't wait for an idle client" {
  with_site(nine_to_five, () => {
    expect send("a", "LOGIN {anns_token}\n") == "OK\n"
    since = checkpoint()
    send_sigterm()
    expect since.exit_codes() == [0] and checkpoint().at - since.at < 1000
  })
}
