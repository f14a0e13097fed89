// Scenes of signing in, subscribing and shutting down. A scene runs the real main on a simulated
// network, disk and clock. Those on other subjects are in scenes/, with a file for each.
import server/scenarios { checkpoint, power_loss, send_sigterm, start, write_bytes }
import ./scenes/broker { log_in, reconnect, send, Subscriber, with_broker }

with scenarios

test "nothing runs without a known token" {
  with_broker([], _ => {
    unsigned = write_bytes("a", "SUBSCRIBE en 160 bytes\n", 1s)
    expect unsigned.bytes() == "ERR command expected LOGIN token\n" and unsigned.is_closed()

    wrong = write_bytes("b", "LOGIN guess\nSTATUS\n", 1s)
    expect wrong.bytes() == "ERR token that token isn't known\n" and wrong.is_closed()
  })
}

test "a subscription is its holder's alone, and lasts until it's ended" {
  with_broker([Subscriber("clinic/north", "SW 140 bytes")], _ => {
    power_loss()
    start([])
    log_in("district/north")
    expect send("district/north", "STATUS\n") == "OK unsubscribed\n"

    reconnect("clinic/north")
    expect send("clinic/north", "STATUS\nUNSUBSCRIBE\nSTATUS\n")
      == "OK sw 140 bytes\nOK\nOK unsubscribed\n"
  })
}

test "a bad command closes the connection, and the lines after it aren't run" {
  bad = each("HELLO", "SUBSCRIBE en 19 bytes", "SUBSCRIBE en 160 words", "x".repeat(2000))
  with_broker([], _ => {
    log_in("clinic/amani")
    reply = write_bytes("clinic/amani", "{bad}\nSUBSCRIBE en 160 bytes\n", 1s)
    expect reply.bytes().starts_with("ERR command ") and reply.is_closed()

    log_in("clinic/amani")
    expect send("clinic/amani", "STATUS\n") == "OK unsubscribed\n"
  })
}

test "a shutdown doesn't wait for an idle client" {
  with_broker([], _ => {
    log_in("clinic/amani")
    since = checkpoint()
    send_sigterm()
    expect since.exit_codes() == [0]
    expect checkpoint().at - since.at < 1000
  })
}
