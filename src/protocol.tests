import ./diary { Entry }
import ./refusal { Refusal }

fn echo(line: Str) -> Text {
  :change(:enter(event, remark)) = parse(line) else panic("that's an entry")
  Entry { id: 1, event, remark }.text()
}

expect echo("arrived 2027-01-04 06:00") == "E1 ARRIVED 2027-01-04 06:00"
expect echo("READY 3,1,3 2027-01-04 08:00") == "E1 READY 1,3 2027-01-04 08:00"
expect echo("WORK ALL 2027-01-04 22:00 24:00") == "E1 WORK all 2027-01-04 22:00 2027-01-05 00:00"

expect echo("Loaded 2 1500.250T 2027-01-04 24:00 # Draft survey")
  == "E1 LOADED 2 1500.25t 2027-01-05 00:00 # Draft survey"

expect echo(" STOP Breakdown 2  2027-01-04 22:00 2027-01-05 01:15 #Crane #2 ")
  == "E1 STOP breakdown 2 2027-01-04 22:00 2027-01-05 01:15 # Crane #2"

test "a malformed entry is refused" {
  line = each(
    "ARRIVED",
    "ARRIVED 2027-02-29 06:00",
    "ARRIVED 2027-01-04 06:00 late",
    "READY 0 2027-01-04 08:00",
    "READY 1, 2027-01-04 08:00",
    "WORK",
    "WORK 1 2027-01-04 22:00 02:00",
    "WORK 1 2027-01-04 22:00 22:00",
    "STOP",
    "STOP fog all 2027-01-04 08:00 09:00",
    "LOADED 1 2027-01-04 08:00",
    "LOADED 0 10t 2027-01-04 08:00",
    "REMOVE last",
  )
  expect parse(line) fails Refusal { code: :syntax, .. }
}

test "no line makes the parser panic" (verb: Verb, words: List<Text>, noise: List<u8>) {
  _ = parse(noise) catch _ {}
  _ = parse("{verb.name}{each(" ", "#")}{words.join(" ")}") catch _ {}
}
