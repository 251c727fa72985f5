// Starting and stopping the server. What players see is tested in scenes/.
import server/scenarios { checkpoint, send_sigterm }
import ./scenes/helpers { gather, receive, start_race, with_server }

expect TurnSeconds.of(each(1, 900)) is not none
expect TurnSeconds.of(each(0, 901)) is none

test "a shutdown says goodbye, and doesn't wait for an idle player" with scenarios {
  with_server(() => {
    if each(false, true) { _ = start_race(["ann"]) } else { gather("arctic", ["ann"]) }
    since = checkpoint()
    send_sigterm()
    expect since.exit_codes() == [0]
    elapsed_ms = checkpoint().at - since.at
    expect elapsed_ms < 1000
    expect receive("ann") == "The server is stopping. Goodbye.\n"
  })
}
