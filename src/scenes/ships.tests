// The diaries that scenes on several subjects begin with.

// This is the example in README.md. Its figures were worked out by hand.
pub const serendib = """
  TERM breakdown excused 50%
  ARRIVED 2027-01-04 06:00
  READY all 2027-01-04 08:00
  WORK all 2027-01-04 14:00 24:00
  STOP holiday all 2027-01-05 00:00 12:00 # port closed
  STOP rain all 2027-01-05 10:00 14:00
  STOP breakdown 2 2027-01-05 13:00 18:00 # crane 2
  WORK 1 2027-01-05 13:30 18:00
  WORK all 2027-01-05 18:00 2027-01-06 09:00
  STOP rain all 2027-01-06 09:00 11:00
  WORK all 2027-01-06 11:00 15:00
  COMPLETED 2027-01-06 15:00
  """

// E4 is a day's drizzle, and E5 is a wait for cargo within it.
pub const drizzle = """
  TERMS weather 1 6h 24000
  TERM notice 0m
  ARRIVED 2027-01-04 08:00
  READY all 2027-01-04 08:00
  WORK all 2027-01-04 08:00 18:00
  STOP rain all 2027-01-04 08:00 18:00
  STOP other all 2027-01-04 10:00 12:00
  COMPLETED 2027-01-04 18:00
  ANSWER E4 worked
  ANSWER E5 stopped
  """

// The entries are E1 to E10.
pub const kelani = """
  TERMS working 4 6000t 24000
  TERM notice 0m
  ARRIVED 2027-01-04 06:00
  READY all 2027-01-04 06:00
  LOADED 1 1500t 2027-01-04 18:00
  LOADED 2 2500t 2027-01-05 06:00
  LOADED 3 3000t 2027-01-05 06:00
  LOADED 4 5000t 2027-01-06 14:00
  STOP breakdown 1 2027-01-04 16:00 20:00
  STOP breakdown 2 2027-01-04 20:00 21:40
  STOP breakdown 4 2027-01-05 10:00 14:00
  COMPLETED 2027-01-06 16:00
  """

// The entries are E1 to E6.
pub const mahaweli = """
  TERMS working 4 1d 24000
  TERM notice 0m
  TERM excuses end except breakdown
  ARRIVED 2027-02-01 06:00
  READY all 2027-02-01 06:00
  STOP breakdown 1 2027-02-01 08:00 12:00
  STOP breakdown 2 2027-02-02 12:00 24:00
  STOP strike all 2027-02-03 02:00 04:00
  COMPLETED 2027-02-03 06:00
  """

pub const mahaweli_sheet = """
    2027-02-01 06:00 to 2027-02-01 08:00 counted 2h of 2h, total 2h
    2027-02-01 08:00 to 2027-02-01 12:00 partly 3h of 4h, total 5h
      less 1h: E3 under term breakdown, 100% at hatch 1
    2027-02-01 12:00 to 2027-02-02 07:00 counted 19h of 19h, total 1d
    The allowance has run out.
    2027-02-02 07:00 to 2027-02-02 12:00 counted 5h of 5h, total 1d5h
    2027-02-02 12:00 to 2027-02-03 00:00 partly 9h of 12h, total 1d14h
      less 3h: E4 under term breakdown, 100% at hatch 2
    2027-02-03 00:00 to 2027-02-03 06:00 counted 6h of 6h, total 1d20h
    Nothing is deducted for E5.
    Counted 1d20h of 1d allowed: 20h late at USD 24,000.00 a day.
  OK Late charge USD 20,000.00, which the charterer pays.
  """

// We say that the rain in E7 stopped the work in E8. Only their version has the work in E9, and so
// a question. It leaves the agent in that version.
pub const their_question: Text = """
  {mahaweli}
  STOP rain all 2027-02-01 14:00 18:00
  WORK all 2027-02-01 13:00 16:00
  ANSWER E7 stopped
  DISPUTE
  WORK all 2027-02-01 16:00 18:00
  """

// We say that the work in E7 went on during the rain in E8, and they say that it stopped. It leaves
// the agent in their version.
pub const their_answer: Text = """
  {mahaweli}
  WORK all 2027-02-01 13:00 20:00
  STOP rain all 2027-02-01 14:00 18:00
  ANSWER E8 worked
  DISPUTE
  ANSWER E8 stopped
  """
