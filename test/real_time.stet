// Has the built server search on the largest floor while a tick goes by every 100 ms. run.stet runs
// these one after another, so that no other script takes their cores.
import tasks
import server/listener { Connection }
import ./controller { call, receive, shelves, with_server }

pub fn run() {
  with_server("a shut-in goal and a held robot", shelves(), shut_in_while_held)
  with_server("a held robot's station", shelves(), station_of_held_robot)
  with_server("a shut-in goal and robots that set off", shelves(), shut_in_while_setting_off)
}

// Keeps time, and collects the answers that come in meanwhile, by tag.
type Ticker { now: Int, answers: Map<Text, Text> = Map() }

fn Ticker.tick(edit self, edit link: Connection) {
  link.flush()
  _ = tasks.sleep(100ms)
  @now += 1
  link.send("t TICK {@now}\n")
  loop {
    line = receive(edit link)
    if line == "t OK" { return }
    (tag, answer) = line.cut(' ')
    @answers[tag] = answer else panic("that isn't a reply: {line}")
  }
}

fn book(edit link: Connection, trip: Str) {
  link.send("c TRIP {trip}\n")
  if not receive(edit link).starts_with("c TRIP ") { panic("TRIP {trip} wasn't granted") }
}

// ## A long search, whose results keep going stale

const tour = "504,0:10 504,510:10 0,510:10 8,0:10 504,0:10 504,510:10 0,510:10"

// p and q shut in 100,99.
fn park_among_shelves(edit link: Connection) {
  for robot in ["a 0,0", "b 0,30", "p 98,99", "q 102,99", "h 60,60"] {
    call(edit link, "PARK {robot}")
  }
}

// Asks for a's tour, and five seconds later for b's one move. Returns a's answer.
fn ask_for_tour(edit link: Connection, ending: Str, is_h_held: Bool) -> Text {
  call(edit link, "TICK 2")
  var ticker = Ticker { now: 2 }, b_asked: MonotonicTime? = none
  a_asked = Clock.monotonic()
  link.send("a TRIP a {tour} {ending}\n")
  while not ticker.answers.has("a") or not ticker.answers.has("b") {
    now = Clock.monotonic()
    if not ticker.answers.has("a") and now - a_asked > 10s { panic("a wasn't answered in 10 s") }
    if b_asked is some(asked) {
      if not ticker.answers.has("b") and now - asked > 2s { panic("b wasn't answered in 2 s") }
    } else if now - a_asked >= 5s {
      link.send("b TRIP b 1,30\n")
      b_asked = now
    }

    if is_h_held { link.send("d DELAY h 1\n") }
    ticker.tick(edit link)
    if is_h_held and not ticker.answers["d"].starts_with("TRIP h ") { panic("h wasn't held") }
  }

  if not ticker.answers["b"].ends_with(" 0,30 1,30") { panic("b didn't get its trip") }
  ticker.answers["a"]
}

fn shut_in_while_held(edit link: Connection) {
  park_among_shelves(edit link)
  book(edit link, "h 61,60:2 62,60")
  answer = ask_for_tour(edit link, "8,0:10 100,99", is_h_held: true)
  if answer != "ERR no_path" { panic("a's goal is shut in") }
}

fn station_of_held_robot(edit link: Connection) {
  park_among_shelves(edit link)
  book(edit link, "h 61,60:5000 62,60")
  answer = ask_for_tour(edit link, "61,60:3 0,0", is_h_held: true)
  if answer.starts_with("TRIP a ") { return }
  if answer != "ERR try_again" { panic("a got {answer}") }

  link.send("s STATUS\n")
  if receive(edit link) != "s PARKED a 0,0" { panic("try_again reserved something") }
  while not receive(edit link).starts_with("s OK ") {}

  book(edit link, "a {tour} 61,60:3 0,0")
}

fn shut_in_while_setting_off(edit link: Connection) {
  park_among_shelves(edit link)
  book(edit link, "h 61,60:2 62,60")
  for i in 0..200 {
    call(edit link, "PARK r{i} {10 + 2 * i},300")
    book(edit link, "r{i} {11 + 2 * i},300 {3 + i}")
  }

  answer = ask_for_tour(edit link, "8,0:10 100,99", is_h_held: false)
  if answer != "ERR no_path" { panic("a's goal is shut in") }
}
