// Gives every robot a trip of the greatest length, which can take a minute. Run it in an empty
// folder, with the server's path in PROGRAM and a free port in PORT.
import /test/controller
import /test/run

fn main() { run.run_convoy(controller.max_robots) }
