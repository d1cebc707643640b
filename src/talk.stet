// Handles one connection: it reads each line, carries it out, and sends the reply.
import net
import server/listener
import server/saved_state
import server/slots
import ./planner { Planner }
import ./protocol { Request }
import ./rejection { Rejection }

const max_line_size = 4_096

// A planner may think for a long time between two commands.
pub const options: listener.Options = listener.Options {
  idle_timeout: 1h,
  request_read_timeout: 30s,
}

// A session belongs to its connection, so one that's cut off is rolled back.
pub fn handle_connection(edit connection: listener.Connection, max_rounds: Int)
    uses saved_state.Store, slots.Slots, network.io, tasks, Clock, Log, Random {
  // Of those ports, planners share the store and the turn to commit. Outside a commit, a connection
  // only reads what's committed, so it can't learn of another's session. Another port might let it.
  claim never uses saved_state.Store except [saved_state.Database.state, planner.commit]
  claim never uses slots.Slots except [planner.commit]
  claim never uses Planner.respond except [answer]

  var planner = Planner(max_rounds)
  loop {
    connection.mark_idle()  // A shutdown doesn't wait for a connection that is between requests.
    line = connection.read_line(max_line_size)
    (reply, is_last) = answer(edit planner, line) else continue
    connection.send("{reply}\n")
    connection.flush()  // Or it would be held back while a script's next request is worked out.
    if is_last { return }
  }
}

// Returns the reply to a line, if it gets one, and whether to close the connection after it.
fn answer(edit planner: Planner, line: [u8]) -> (Text, Bool)? {
  // Only what the planner sent is carried out, so nothing commits a plan for them.
  claim before Planner.respond(_, request) {
    any protocol.parse(sent) returned it { sent == line and it == request }
  }

  // A line that can't be parsed never costs a session its work, nor lets it commit without the
  // line.
  claim if (old planner).has_session() and protocol.parse(line) fails {
    result is some((_, false)) and planner.is_held_back(old planner)
  }

  claim if not (old planner).has_session() and protocol.parse(line) fails :unknown {
    result is some((_, true))
  }

  // Nor does a refused edit or CLOSE, or anything else that's refused as bad.
  claim every Planner.respond(_, request) failed reason {
    if (old planner).has_session()
        and (reason is :bad(_) or request is :in_session(:change(_) | :close_cursor(_))) {
      planner.is_held_back(old planner)
    }
  }

  parsed = protocol.parse(line) catch reason { return refuse(edit planner, none, reason) }
  request = try parsed
  reply = planner.respond(request) catch reason { return refuse(edit planner, request, reason) }
  (reply, request is :quit)
}

// Returns the reply to a refused line, and whether to close the connection after it. There's no
// request if the line couldn't be parsed.
fn refuse(edit planner: Planner, request: Request?, reason: Rejection) -> (Text, Bool) {
  if makes_incomplete(request, reason) { planner.hold_back() }

  // With no session, a client that sends something else may be speaking another protocol.
  ("ERR {reason.reply()}", reason is :unknown and not planner.has_session())
}

// Whether the plan might differ for want of a refused line. A script would go on to commit it,
// perhaps without the area that it had mistyped.
fn makes_incomplete(request: Request?, reason: Rejection) -> Bool {
  match request {
    // It may have been meant as an edit, whatever its first word.
    none => true
    _ if reason is :bad(_) => true

    // A CLOSE may have been meant for a door.
    some(:begin | :in_session(:change(_) | :save(_) | :roll_back_to(_) | :close_cursor(_))) => true
    else => false
  }
}

pub fn send_goodbye(socket: net.Conn, reason: listener.EndReason) {
  match reason {
    :full => _ = Net.write(socket, "ERR full the server has no room\n")
    :too_long => _ = Net.write(socket, "ERR long a line may have {max_line_size} bytes\n")
    :draining | :idle | :stopped(_) | :closed | :aborted => {}
  }
}
