// What a connection may send.
import server/scenarios { write_bytes }
import ./helpers { gather, receive, send, with_server }

test "a mistyped, blank or overlong line doesn't end the connection, but quit does" with scenarios {
  with_server(() => {
    _ = receive("ann")
    expect send("ann", "dive\n \n{"x".repeat(5000)}\n")
      == "No: that isn't a command. Type help.\nNo: that line is too long.\n"
    expect send("ann", "help\n")
      .contains(each("join ROOM NAME", "resume ROOM KEY", "add NAME", "remove NAME", "say TEXT"))
    help = send("ann", "help\n")
    expect ["three of your turns", "called off", "10 lines", "256 KB"].all(
      rule => help.contains(rule)
    )
    expect help.lines().all(line => line.size <= 80)

    reply = write_bytes("ann", "quit\nhelp\n", 1s)
    expect reply.bytes() == "Goodbye.\n"
    expect reply.is_closed()
  })
}

test "a line may have 256 bytes, and no more" with scenarios {
  with_server(() => {
    _ = receive("ann")
    ending = each("\n", "\r\n")
    expect send("ann", "help".pad_end(256) + ending).contains("join ROOM NAME")
    expect send("ann", "help".pad_end(257) + ending) == "No: that line is too long.\n"
    expect send("ann", "help" + ending).contains("join ROOM NAME")
  })
}

test "a connection that begins as a web request is closed, so a page can't play" with scenarios {
  with_server(() => {
    gather("arctic", ["ann"])
    expect write_bytes("page", "POST / HTTP/1.1\r\n\r\njoin arctic bob\n", 1s).is_closed()
    expect receive("ann") == ""
  })
}
