// Holds the dialogue on one connection. A change is confirmed only once it's on disk.
import codec
import cores
import error
import net
import server/listener
import server/rate
import server/rules
import server/saved_state
import ./label { Label }
import ./port_call { PortCall, Side }
import ./protocol { Request }
import ./refusal { Refusal, refusal }
import ./replies { ok }
import ./state { CallId, State, database }

const max_line_size = 1_024

// This slows an address that would use up everyone's room. Without a burst, there are no refunds.
const new_sheets = rate.Rate { name: "new sheets", n: 200, per: 24h, burst: 200 }

pub const options: listener.Options = listener.Options {
  idle_timeout: 30m,  // A person may be typing from a paper diary.
  shutdown_timeout: 4s,
}

// The sheet that a connection is in. While it's paused, the agent may believe that they're in
// another sheet or version, so it takes no requests until they say to RESUME.
type Place = nowhere | active(CallId) | paused(CallId)

fn Place.call_id(self) -> CallId? {
  match self {
    :nowhere => none
    :active(id) | :paused(id) => id
  }
}

type Session { source: u64, place: Place = :nowhere, side: Side = :ours }

pub fn handle_connection(edit connection: listener.Connection) {
  var session = Session { source: connection.source() }
  connection.send("OK Port Delay Time Sheet. Begin with NEW vessel, OPEN key or HELP.\n")
  loop {
    connection.mark_idle()  // A shutdown doesn't wait for a connection that is between requests.
    line = connection.read_line(max_line_size) catch :closed {
      // What's left may have been cut short, so it isn't run.
      if not connection.buffered().trim().is_empty() {
        connection.send("ERR syntax The last line had no line ending, so it wasn't run.\n")
      }

      return
    }

    if line.trim().is_empty() { continue }

    {
      request = protocol.parse(line)
      connection.send(session.respond(request))
      if request is :quit { return }
    } catch e {
      match e {
        Refusal(refused) => {
          // The lines that were pasted after a move are meant for where it would have led.
          if protocol.may_be_a_move(line) { session.pause() }
          connection.send(session.report_refusal(refused))
          if session.is_ended_by(refused) { return }
        }
        error.Error(failure) => return connection.send(report_failure(failure))
        listener.EndReason(reason) => fail reason
      }
    }
  }
}

fn Session.pause(edit self) {
  if @place is :active(id) { @place = :paused(id) }
}

fn Session.report_refusal(self, refused: Refusal) -> Text {
  reply = "ERR {refused.code.name} {refused.advice}"
  if @place is :paused(_) and not @is_ended_by(refused) {
    return "{reply} Enter RESUME to carry on where you were.\n"
  }

  "{reply}\n"
}

// A stranger may be guessing keys or speaking another protocol, but an agent at work may mistype.
fn Session.is_ended_by(self, refused: Refusal) -> Bool {
  refused.code is :key or (refused.code is :unknown and @place is :nowhere)
}

fn report_failure(failure: error.Error) -> Text {
  Log.line("can't save a change: {failure}")
  if failure.had_no_effect() { return "ERR down That wasn't saved. Try again later.\n" }
  "ERR down That may or may not have been saved. Look before you send it again.\n"
}

fn Session.respond(edit self, request: Request) -> Text {
  // Rule 7: A request reaches only the sheet whose key it gives, or the connection's active one.
  // Only RESUME reaches one that's paused.
  claim before State.call(_, read_id) {
    match request {
      :open(key) | :delete(key) => read_id == state.id_for_key(key)
      :resume => (old @place).call_id() == read_id
      else => old @place == :active(read_id)
    }
  }

  claim before State.delete(_, deleted) {
    request is :delete(key) and deleted == state.id_for_key(key)
  }

  claim before State.add(_, _, _) { request is :new(_) }
  claim before State.apply(_, changed, side, applied) {
    old @place == :active(changed) and side == old @side and request == :change(applied)
  }

  // Rule 7: A change is confirmed only after it has been made, and the store has said that it's
  // saved.
  claim if succeeds and request is :change(_) { State.apply returned _ }
  claim if succeeds and request is :delete(_) { State.delete returned _ }
  claim if succeeds and request is :new(_) | :change(_) | :delete(_) {
    saved_state.Database.change returned _
  }

  // The connection moves to the sheet that it's told it's in, and otherwise stays where it was.
  claim match request {
    :open(key) if succeeds => @place == :active(state.id_for_key(key))
    :new(_) if succeeds => any State.add(_, added, _) returned _ { @place == :active(added) }
    :resume if succeeds => @place is :active(resumed) and (old @place).call_id() == resumed
    :delete(key) if succeeds and (old @place).call_id() == state.id_for_key(key) =>
      @place is :nowhere
    else => @place == old @place
  }

  // The connection changes version only when it's asked to.
  claim @side == match request {
    :turn_to(side) if succeeds => side
    :new(_) | :open(_) if succeeds => :ours
    else => old @side
  }

  match request {
    :new(vessel) => @start_call(vessel)
    :open(key) => {
      id = state.id_for_key(key)
      call = database.state().call(id)
      @begin(id)
      ok("Opened the sheet for {call.vessel}. You're in our version.")
    }
    :change(command) => {
      id = @active_id()

      // Both are read in one change, so that another clerk's can't come between them.
      (before, after) = database.change(rules.no_caller(), (saved, _) => {
        (saved.call(id), saved.apply(id, @side, command))
      })

      replies.to_command(before, after, @side, command)
    }
    :show(query) => {
      call = database.state().call(@active_id())

      // A long diary takes a moment to count, and other agents needn't wait for it.
      cores.compute(() => replies.to_query(call, @side, query)) else fail listener.EndReason.full
    }
    :turn_to(side) => {
      _ = database.state().call(@active_id()).agreed_terms()
      @side = side
      match side {
        :ours => ok("You're in our version.")
        :theirs => ok("You're in their version. Enter and REMOVE what they say differently.")
      }
    }
    :resume => {
      id = @place.call_id() else fail no_sheet()
      call = database.state().call(id)
      @place = :active(id)
      ok("You're in {@side.possessive()} version of the sheet for {call.vessel}.")
    }
    :delete(key) => {
      id = state.id_for_key(key)
      database.change(rules.no_caller(), (saved, _) => saved.delete(id))
      if @place.call_id() == id { @place = :nowhere }
      ok("Deleted.")
    }
    :help => ok("Each reply ends with a line that begins with OK or ERR.", protocol.help())
    :quit => ok("Goodbye.")
  }
}

fn Session.begin(edit self, id: CallId) {
  @place = :active(id)
  @side = :ours
}

fn Session.active_id(self) -> CallId {
  match @place {
    :active(id) => id
    :paused(_) => fail refusal(:order, "This may be meant for another sheet or version.")
    :nowhere => fail no_sheet()
  }
}

fn no_sheet() -> Refusal { refusal(:order, "Begin with NEW vessel or OPEN key.") }

fn Session.start_call(edit self, vessel: Label) -> Text {
  key = codec.hex(Random.bytes(16))
  id = state.id_for_key(key)
  receipt = rate.try_charge(new_sheets, "{@source}", 1)
    else fail refusal(:full, "This address has started too many sheets today.")
  database.change(rules.no_caller(), (saved, _) => saved.add(id, PortCall { vessel })) catch e {
    rate.refund(new_sheets, take receipt)
    fail e
  }

  rate.commit(take receipt)
  @begin(id)
  ok("{key} is the key to this sheet. Keep it, and select the TERMS.")
}

pub fn send_goodbye(socket: net.Conn, reason: listener.EndReason) {
  match reason {
    :full => _ = Net.write(socket, "ERR down The server is busy. Try again later.\n")
    :too_long => _ = Net.write(socket, "ERR syntax That line is too long.\n")
    :draining | :idle | :stopped(_) | :closed | :aborted => {}
  }
}
