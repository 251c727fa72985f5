// Starting and stopping the server. What players see is tested in scenes/.
import server/scenarios { checkpoint, run_command, send_sigterm }
import ./scenes/helpers { gather, receive, start_race, with_server }

expect TurnSeconds.of(each(1, 900)) is not none
expect TurnSeconds.of(each(0, 901)) is none

test "a bad time for a turn is named on standard error, and the exit code is 2" with scenarios {
  with_server(() => {
    ended = run_command("--listen 127.0.0.1:8091 --turn-seconds {each("0", "901", "soon")}")
    expect ended.exit_code == 2 and ended.stderr.contains("--turn-seconds")
    expect not (ended.stdout + ended.stderr).contains("listening on")
  })
}

test "a server whose port is taken exits with 1" with scenarios {
  with_server(() => {
    ended = run_command("--listen 127.0.0.1:8090")
    expect ended.exit_code == 1
    expect not (ended.stdout + ended.stderr).contains("listening on")
  })
}

test "a shutdown says goodbye, and doesn't wait for an idle player" with scenarios {
  with_server(() => {
    if each(false, true) { _ = start_race(["ann"]) } else { gather("arctic", ["ann"]) }
    since = checkpoint()
    send_sigterm()
    expect since.exit_codes() == [0]
    elapsed_ms = checkpoint().at - since.at
    expect elapsed_ms < 1000
    expect receive("ann") == "The server is stopping. Goodbye.\n"
  })
}
