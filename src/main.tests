// These tests run the real main on a simulated network and clock.
import server/scenarios { checkpoint, close, send_sigterm, wait, write_bytes }

// A corridor, with one bay in which a robot can let another pass.
const corridor = ".....\n##.##\n"

fn with_server(drawing: Str, scenario: fn()) {
  scenarios.run(
    main,
    settings: ["--listen", "127.0.0.1:8090", "--floor", "floor.txt"],
    files: [("floor.txt", drawing.bytes)],
    scenario,
  )
}

// Sends text on the controller's connection, and returns what arrives within a second.
fn send(text: Str) -> Text { write_bytes("controller", text, 1s).bytes().utf8_lossy() }

test "a robot is parked on an open cell that nobody has" with scenarios {
  with_server(corridor, () => {
    expect send("1 PARK ann 0,0\n2 PARK bob 2,1\n") == "1 OK\n2 OK\n"
    expect send("3 PARK ann 1,0\n") == "3 ERR name_taken\n"
    expect send("4 PARK cy 0,0\n") == "4 ERR reserved\n"
    expect send("5 PARK cy 0,1\n6 PARK cy 5,0\n") == "5 ERR not_floor\n6 ERR not_floor\n"
  })
}

test "a bad line closes the connection" with scenarios {
  with_server(corridor, () => {
    reply = write_bytes("controller", "{each("hello", "x".repeat(300))}\n1 PARK ann 0,0\n", 1s)
    expect reply.bytes() == "* BYE bad_line\n"
    expect reply.is_closed()
  })
}

test "there's one controller at a time, and the next one finds the same robots" with scenarios {
  with_server(corridor, () => {
    expect send("1 PARK ann 0,0\n") == "1 OK\n"
    expect write_bytes("second", "1 PARK bob 1,0\n", 10s).bytes() == "* BYE full\n"

    close("controller")
    wait(1s)
    expect send("1 PARK ann 0,0\n2 PARK bob 1,0\n") == "1 ERR name_taken\n2 OK\n"
  })
}

test "a controller that's silent for a minute makes way for another" with scenarios {
  with_server(corridor, () => {
    expect send("1 PARK ann 0,0\n") == "1 OK\n"
    wait(65s)
    expect send("") == "* BYE idle\n"
    expect write_bytes("second", "1 PARK bob 1,0\n", 1s).bytes() == "1 OK\n"
  })
}

test "a shutdown doesn't wait for an idle controller" with scenarios {
  with_server(corridor, () => {
    expect send("1 PARK ann 0,0\n") == "1 OK\n"
    since = checkpoint()
    send_sigterm()
    expect since.exit_codes() == [0]
    expect checkpoint().at - since.at < 1000
    expect send("") == "* BYE shutdown\n"
  })
}
