import bytes
import codec
import ./calls { call_with, type_in }

fn read_hex(hex: Str) -> PortCall? {
  bytes.read_row<PortCall>(codec.from_hex(hex.replace("\n", "")) else panic("that's hex"))
}

// A row that was written by the release before loading rates, from the lines in the test below.
const old_row = """
  85143b40c356d22fde09e506826c28abeda103f889d68b19904103c0ac9d04a503de10af2ed85d40c120fd1b2885c901
  0140c2faa6c0e1581ba085c9010240c1f88983610ab81599271b6089c9011b0887c901c123c1410103456372616e65c2
  1990c0f38983610ab81599271bf887c9011bcc86c901c123c14201020440c166751b8492c901058dae07992722358a36
  703cd13dba4dc45b276a2d7af389fb8ad4aa000300000a18781a60ae0a434c4b5214192607181e18281a329f2482c35d
  62d1826c28abed60a103de10af2ed85d40c166751b7c8bc9010641054b4d5620536572656e646962
  """

test "a sheet that was saved before loading rates opens with all its terms and entries" {
  var call = call_with("""
    TERMS working 3 1d6h30m 24000.50
    TERM despatch 7000
    TERM currency LKR
    TERM notice 2h
    TERM early-work excused
    TERM holiday-work excused
    TERM excuses continue
    TERM rain excused 10%
    TERM holiday excused 20%
    TERM breakdown excused 30%
    TERM strike excused 40%
    ARRIVED 4th 06:00
    READY all 4th 08:00
    WORK 1 4th 14:00 24:00
    STOP breakdown 1,2 4th 13:00 18:00 # crane
    COMPLETED 6th 15:00
    ANSWER E4 stopped
    """)
  type_in(edit call, "REMOVE E5\nCOMPLETED 5th 09:00", :theirs)
  expect read_hex(old_row) == call
}

// Rows that were written by the release before `end except breakdown`, from the lines below.
const row_with_end = """
  85143b40c356d22fde09e501826c28abed60a103de10af2ed85d40c1c72583d420ad4265be1aa0bb0d1bc88ac9010201
  8e0000ae07992722358a36703cd13dba4dc45b276a2d7af389fb8ad4aa02010300010a18781a60ae0a434c4b5214c18e
  7819d007181e18281a329f2482c35d62d1826c28abed6060404b4d5620536572656e646962
  """

const row_with_continue = """
  85143b40c356d22fde09e501826c28abed60a103de10af2ed85d40c1c72583d420ad4265be1aa0bb0d1bc88ac9010201
  8e0000ae07992722358a36703cd13dba4dc45b276a2d7af389fb8ad4aa02000300010a18781a60ae0a434c4b5214c18e
  7819d007181e18281a329f2482c35d62d1826c28abed6060404b4d5620536572656e646962
  """

test "a sheet that was saved when excuses could only end or continue opens with the same terms" {
  (excuses, hex) = each(("end", row_with_end), ("continue", row_with_continue))
  call = call_with("""
    TERMS working 3 2000t/workable 24000.50
    TERM despatch 7000
    TERM currency LKR
    TERM notice 2h
    TERM early-work excused
    TERM excuses {excuses}
    TERM rain excused 10%
    TERM holiday excused 20%
    TERM breakdown excused 30%
    TERM strike excused 40%
    LOADED 2 900t 5th 06:00
    """)
  expect read_hex(hex) == call
}

// A row that was written by the first release to keep a hidden answer, from the lines below.
const row_with_their_answers = """
  85143b40c356d22fde09e503826c28abeda103f889d68b19904101c0afee02a203de10af2ed85d40c1f88983610ab815
  99271b9086c9011ba085c901c123c141010140c21990c0703c83610ab81599271b4487c9011b5486c901c0e158028e00
  00992722358a36703cd13dba4dc45b276a2d7af389fb8ad4aa55d9030201011864196801e0435553441864c1c5b519a0
  05186418641a009f24c0749082c35d62d1826c28abeda203f889d68b19904101c0ac9d024101c0afee03a103de10af2e
  d85d40c21990c0fb8a83610ab81599271b1886c9011bdc85c901c123c141010341024b4d5620536572656e646962
  """

test "a sheet that was saved with their own answers opens with them, even one that's hidden" {
  var call = call_with("""
    TERM excuses end except breakdown
    WORK 1 4th 08:00 12:00
    STOP rain all 4th 11:00 15:00
    ANSWER E2 worked
    """)
  theirs = "ANSWER E2 stopped\nREMOVE E2\nSTOP strike 1 4th 09:00 10:00\nANSWER E3 worked"
  type_in(edit call, theirs, :theirs)
  expect read_hex(row_with_their_answers) == call
}
