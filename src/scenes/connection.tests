// How a connection reads lines, and when it closes.
import net
import server/scenarios { checkpoint, send_sigterm, wait, write_bytes }
import ./helpers {
  charge_in, connect, reopen, send, start_diary, start_sheet, start_with, with_server,
}
import ./ships { mahaweli }

with scenarios

test "a wrong key or a stranger's nonsense closes the connection, and later lines aren't run" {
  with_server(() => {
    _ = start_sheet("agent")
    connect("stranger")
    reply = write_bytes("stranger", "{each("OPEN 00", "DELETE 00", "EHLO")}\nNEW x\n", 1s)
    expect reply.bytes().utf8_lossy().lines().map(line => line.starts_with("ERR")) == [true]
    expect reply.is_closed()
  })
}

test "a name can't carry a terminal's escape codes" {
  with_server(() => {
    connect("agent")
    expect send("agent", "NEW \u{1b}[2J").starts_with("ERR syntax A name or a remark")
  })
}

test "a shutdown doesn't wait for an idle client" {
  with_server(() => {
    _ = start_sheet("agent")
    since = checkpoint()
    send_sigterm()
    expect since.exit_codes() == [0]
    elapsed_ms = checkpoint().at - since.at
    expect elapsed_ms < 1000
  })
}

test "a line may have 1,024 bytes, and a longer one closes the connection" {
  with_server(() => {
    _ = start_diary("agent")
    expect send("agent", "DIARY".pad_end(1_024)) == "OK 0 entries."
    reply = write_bytes("agent", "{"DIARY".pad_end(1_025)}\nDIARY\n", 10s)
    expect reply.bytes().utf8_lossy() == "ERR syntax That line is too long.\n"
    expect reply.is_closed()
  })
}

test "an agent may be silent for up to 30 minutes" {
  with_server(() => {
    _ = start_diary("agent")
    wait(29m, jumps: 10)
    expect send("agent", "DIARY") == "OK 0 entries."
    wait(31m, jumps: 10)
    expect write_bytes("agent", "", 1s).is_closed()
  })
}

// ## A last line with no line ending

// Sends these bytes on a new connection and closes the sending side, as when a file is piped in.
// Returns all that comes back after the greeting.
fn pipe_in(file: [u8]) -> List<Text> {
  socket = net.connect("127.0.0.1", scenarios.port)
  socket.add(file)
  Net.shutdown(socket)
  var received = List<u8>()
  while socket.next() is some(bytes) { received.append(bytes) }
  received.utf8_lossy().lines()[1..].map(line => "{line}")
}

const unended = "ERR syntax The last line had no line ending, so it wasn't run."

test "a file's last line is refused if it has no line ending" {
  with_server(() => {
    key = start_with(mahaweli)
    replies = pipe_in("OPEN {key}\nSTOP rain all 2027-02-01 14:00 18:00")
    expect replies[1..] == [unended]
    expect send("agent", "DIARY").ends_with("\nOK 6 entries.")
  })
}

test "a file's last line is run if it has a line ending, even with spaces after that" {
  with_server(() => {
    key = start_with(mahaweli)
    replies = pipe_in("OPEN {key}\nSTOP rain all 2027-02-01 14:00 18:00\n{each("", "   ")}")
    expect replies[1..] == ["OK E7 STOP rain all 2027-02-01 14:00 2027-02-01 18:00"]
    expect charge_in(send("agent", "SHEET")) == "16,000.00"
  })
}

test "a last line with no ending that's far too long is refused as too long" {
  with_server(() => {
    key = start_with(mahaweli)
    replies = pipe_in("OPEN {key}\n{"STOP rain all 2027-02-01 14:00 18:00".pad_end(2_000)}")
    expect replies[1..] == ["ERR syntax That line is too long."]
    reopen("reader", key)
    expect send("reader", "DIARY").ends_with("\nOK 6 entries.")
  })
}

test "wherever a file is cut short, each line of it that isn't blank gets one reply" {
  with_server(() => {
    key = start_with(mahaweli)
    ending = each("\n", "\r\n")
    lines = [
      "OPEN {key}",
      " \t",
      " TERM notice 0m # café",
      "",
      "REMOVE E7",
      "HALP",
      "RESUME",
      "QUIT",
    ]
    file = "{lines.join(ending)}\n".into_bytes()
    for cut in 0..=file.size {
      sent = file[..cut]
      replies = pipe_in(sent)
      expect replies.size == sent.split('\n').filter(line => not line.trim().is_empty()).size

      // The part that has no line ending isn't run, even if it would make a whole command.
      whole = sent.find_last('\n').map(at => at + 1) else 0
      refused: List<Text> = if sent[whole..].trim().is_empty() { [] } else { [unended] }
      expect replies == pipe_in(sent[..whole]) + refused
    }
  })
}

test "a web page's request is still closed with no reply" {
  with_server(() => { expect pipe_in("POST / HTTP/1.1\r\n\r\nNEW MV Lanka") == [] })
}

// ## HELP

test "HELP covers cargo, open hatches and loading rates" {
  with_server(() => {
    connect("agent")
    help = send("agent", "HELP")
    for topic in [
      "LOADED hatch tonnes date time",
      "7.500t",
      "Open hatches",
      "6000t|2000t/workable",
    ] {
      expect help.contains(topic)
    }
  })
}

test "HELP covers each value of the term excuses" {
  with_server(() => {
    connect("agent")
    expect send("agent", "HELP").contains("excuses end|continue|end except breakdown")
  })
}
