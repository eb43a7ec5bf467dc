// These tests start the real server with options or data that it has to refuse.
import server/scenarios { checkpoint, main_host, run_command, send_sigterm }
import ./harness/commands { send }
import ./harness/files { file_of }
import ./harness/scene { run_server, start_with, with_depot }

with scenarios

test "a turn of 9 or 2001 ms is refused before the server listens" {
  with_depot(autostart: false, () => {
    result = run_server("--turn-ms {each(9, 2001)}")
    expect result.exit_code == 2 and result.stdout == ""
    expect result.stderr.contains("--turn-ms must be 10 to 2000")
  })
}

test "with a turn of 10 or 2000 ms, the server listens" {
  with_depot(autostart: false, () => {
    since = checkpoint()
    start_with(["--turn-ms", "{each(10, 2000)}"])
    expect since.output() == "listening on 0.0.0.0:8090\n"
  })
}

test "a second server with the same data exits with 3, and the first carries on" {
  with_depot(() => {
    second = run_command("--listen 0.0.0.0:8091 --data data --files files")
    expect second.exit_code == 3 and second.stdout == ""

    file = file_of("t1", 1000)
    expect send(file) == 0 and main_host().read_file_bytes(file.stored_path()) == file.bytes
  })
}

test "a server whose data is damaged exits with 4, and leaves it as it is" {
  with_depot(() => {
    expect send(file_of("t1", 1000)) == 0
    send_sigterm()
    (paths, junk) = (["data/state.0", "data/state.1"], "x".repeat(200))
    for path in paths { main_host().write_file(path, junk) }

    result = run_server()
    expect result.exit_code == 4 and result.stdout == ""
    expect paths.all(path => main_host().read_file(path) == junk)
  })
}
