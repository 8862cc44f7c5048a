// Helpers for tests that play the game by typing lines, and some games for them to start from.
import ./session { Session }

// Returns a new game in which these lines have been typed.
pub fn after(lines: [Str], seed: Int = 7) -> Session {
  var session = Session(seed)
  type_lines(edit session, lines)
  session
}

pub fn type_lines(edit session: Session, lines: [Str]) {
  for line in lines { _ = session.respond(line) }
}

pub fn reply_to(edit session: Session, line: Str) -> Text {
  session.respond(line) else panic("the line isn't blank")
}

// Types each line, and expects its reply.
pub fn converse(edit session: Session, turns: [(Str, Str)]) {
  for (line, reply) in turns { expect session.respond(line) == reply }
}

// Lets the weeks go by until that one begins, giving the same orders in each.
pub fn wait_for_week(edit session: Session, week: Int, weekly_orders: [Str] = []) {
  while session.game.week < week { type_lines(edit session, weekly_orders + ["next"]) }
}

pub fn bed_and_suite(seed: Int = 7) -> Session {
  after(["build hall d3", "build bed c3", "build suite e3", "door d3", "next"], seed)
}

// It's week 10, and two tours have come for the one room that's left.
pub fn overbooked() -> Session {
  var session = bed_and_suite(3)
  _ = session.respond("promise 10 2")
  wait_for_week(edit session, 10, ["patch all 60"])
  type_lines(edit session, ["close c3", "patch all 60"])
  session
}

// In week 10, the hall B2 strands A2 and C2. That leaves G2 to move to.
pub fn two_wings(week: Int) -> Session {
  layout = ["build hall b2 f2", "build bed a2 c2 g2", "door b2", "door f2", "patch a2 c2 f2 g2 70"]
  var session = after(layout + ["next", "promise 10 1"])
  wait_for_week(edit session, week)
  session
}
