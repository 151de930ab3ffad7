// Handles one connection. A write gets its reply only once it's on disk.
import cores
import error
import net
import tasks
import server/listener
import server/rules
import ./access { Accounts, Client }
import ./decision { Decision }
import ./open_run { OpenRun }
import ./protocol { Query, Request }
import ./rejection { Rejection }
import ./review
import ./state { database, EntryNumber, Stamp, State }

const max_line_size = 8_192
const sign_in_timeout = 1m
const signed_in_idle_timeout = 1h  // A bench test can be quiet for a long time.

// There's no `request_read_timeout`, since a rig's buffered output can stop partway through a line.
pub const options: listener.Options = listener.Options {
  shutdown_timeout: 4s,
  files_per_connection: 0,
  memory_per_connection: 1 << 20,  // An open run usually has a few thousand different reports.
}

type Session { client: Client, run: OpenRun? = none }

pub fn handle_connection(edit connection: listener.Connection, accounts: Accounts) {
  connection.mark_idle()
  first_line = tasks.limit_waits(sign_in_timeout, () => connection.read_line(max_line_size))
  client = accounts.sign_in(connection.socket, protocol.parse_auth(first_line)) catch rejection {
    return connection.send("{rejection.reply()}\n")
  }

  connection.send("OK {client.name}\n")
  connection.idle_timeout = signed_in_idle_timeout
  serve_requests(edit connection, Session { client })
}

fn serve_requests(edit connection: listener.Connection, take session: Session) {
  loop {
    connection.mark_idle()
    line = connection.read_line(max_line_size)
    request = protocol.parse(line) catch rejection {
      // It's `syntax`, which closes the connection.
      return connection.send("{rejection.reply()}\n")
    }

    reply = session.respond(request) catch e {
      match e {
        Rejection(rejection) if rejection.kind.closes_connection =>
          return connection.send("{rejection.reply()}\n")
        Rejection(rejection) => rejection.reply()
        error.Error(failure) => {
          Log.line("can't serve a request: {failure}")
          effect = if failure.had_no_effect() {
            "nothing was saved"
          } else {
            "it may have been saved"
          }

          return connection.send("ERR down {effect}\n")
        }
      }
    }

    // `send` would hold a confirmation back until the requests behind it were done.
    connection.send("{reply}\n")
    if request.is_write() { connection.flush() }
  }
}

fn Session.respond(edit self, request: Request) -> Text {
  @client.check_may(request)
  match request {
    :decision(build, name, source) => {
      uploaded = Decision.parse(source)
      database.change(rules.no_caller(), (state, _) => state.add_decision(build, name, uploaded))
      "OK {uploaded.conditions.join(" ")}"
    }
    :begin(build, test) => {
      if @run is not none { fail Rejection(:order, "the last run hasn't ended") }
      @run = OpenRun.begin(database.state(), build, test, @client.name)
      "OK"
    }
    :report(name, values, outcome) => {
      edit run = @run else fail Rejection(:order, "no run has begun")
      run.report(database.state(), name, values, outcome)
      "OK"
    }
    :end(verdict) => {
      run = @run.take() else fail Rejection(:order, "no run has begun")
      number =
        database.change(rules.no_caller(), (state, tx) => state.save_run(run, verdict, tx.now))
      "OK {number}"
    }
    :withdraw(build, run, reason) =>
      @save_entry((state, stamp) => state.withdraw(build, run, reason, stamp))
    :recall(rig, since, reason) => {
      outcome = @save_stamped((state, stamp) => state.recall(rig, since, reason, stamp))
      listing(review.recall_lines(outcome))
    }
    :justify(build, name, condition, reason) => {
      checked = search(saved => saved.check_uncovered(build, name, condition))
      @save_entry((state, stamp) => state.justify(checked, reason, stamp))
    }
    :retract(build, name, condition, reason) =>
      @save_entry((state, stamp) => state.retract(build, name, condition, reason, stamp))
    :sign(build, rejected) => {
      checked = search(saved => saved.check_gap_free(build))
      @save_entry((state, stamp) => state.sign(checked, rejected, stamp))
    }
    :query(query) => listing(search(saved => review.answer(saved, query)))
    :ping => "OK"
  }
}

// Saves a change that adds one entry to a log, and replies with that entry's number.
fn Session.save_entry(
  self,
  change: pure fn(edit State, Stamp) -> EntryNumber fails Rejection,
) -> Text {
  "OK {@save_stamped(change)}"
}

// Saves a change, which is given this reviewer's name and the time.
fn Session.save_stamped<T: Copy + Owned>(
  self,
  change: pure fn(edit State, Stamp) -> T fails Rejection,
) -> T {
  database.change(rules.no_caller(), (state, tx) => {
    change(edit state, Stamp { reviewer: @client.name, at: tx.now })
  })
}

// The search for pairs can take seconds, so other connections are served while it runs.
fn search<T: Copy + Owned>(look: pure fn(State) -> T fails Rejection) -> T {
  saved = database.state()
  cores.compute(() => look(saved)) else fail Rejection(:down, "the query was canceled")
}

fn listing(lines: [Text]) -> Text {
  var reply = "OK {lines.size}"
  for line in lines { reply.add("\n{line}") }
  reply
}

pub fn send_goodbye(socket: net.Conn, reason: listener.EndReason) {
  match reason {
    :full => _ = Net.write(socket, "ERR down the server is full\n")
    :too_long => _ = Net.write(socket, "ERR syntax a line has at most {max_line_size} bytes\n")
    :draining | :idle | :stopped(_) | :closed | :aborted => {}
  }
}
