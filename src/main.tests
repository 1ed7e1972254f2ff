// Scenes on the server's process and its connections. Each feature has its own in scenes/, where
// harness.tests has what they share.
import server/scenarios { checkpoint, send_sigterm, write_bytes }
import ./scenes/harness { anns_token, nine_to_five, send, with_site }

with scenarios

test "nothing is answered before a supervisor's token" {
  with_site(nine_to_five, () => {
    first_line = each("STATUS", "LOGIN", "LOGIN ", "LOGIN ann", "LOGIN {anns_token}0")
    reply = write_bytes("a", "{first_line}\nSTATUS\n", 1s)
    expect reply.bytes() == "ERR denied\n" and reply.is_closed()
  })
}

test "a line that isn't a request closes the connection" {
  with_site(nine_to_five, () => {
    reply = write_bytes("a", "LOGIN {anns_token}\nDANCE\nMONITORS\n", 1s)
    expect reply.bytes() == "OK\nERR bad_request\n" and reply.is_closed()
  })
}

test "a shutdown doesn't wait for an idle client" {
  with_site(nine_to_five, () => {
    expect send("a", "LOGIN {anns_token}\n") == "OK\n"
    since = checkpoint()
    send_sigterm()
    expect since.exit_codes() == [0] and checkpoint().at - since.at < 1000
  })
}
