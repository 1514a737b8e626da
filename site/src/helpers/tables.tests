// The tables that tests import, where more than one file needs them.

// A table of rows such as "Al,Buns,1,2".
pub fn loaves(rows: [Text]) -> Text { "Baker,Loaf,Successes,Attempts\n" + rows.join("\n") }

pub const classic =
  "Baker,Loaf,Successes,Attempts\nAl,Buns,80,100\nAl,Rye,2,10\nBo,Buns,9,10\nBo,Rye,30,100\n"

pub const batters = """
  Id,Year,At bats,Hits,Average,Batter,
  1,1995,48,12,.250,Jeter,
  2,1996,582,183,n/a,Jeter,
  3,1995,411,104,.253,Justice,
  4,1996,140,45,.321,Justice,
  5,1997,,,,Justice,
  """

pub const subtotals = """
  Baker,Loaf,Good,Attempts
  Al,Buns,80,100
  Al,Rye,1,10
  Al,Total,81,110
  Bo,Buns,9,10
  Bo,Rye,20,100
  Bo,Total,29,110
  Grand total,,50%,220
  """

pub const admissions = """
  Admit,Gender,Dept,Freq
  Admitted,Male,A,512
  Rejected,Male,A,313
  Admitted,Female,A,89
  Rejected,Female,A,19
  Admitted,Male,F,22
  Rejected,Male,F,351
  Admitted,Female,F,24
  Rejected,Female,F,317
  """

pub const grades = """
  Pupil,Class,Paper,Grade
  Amy,7A,Easy,A
  Ben,7A,Easy,B
  Cal,7A,Easy,U
  Dee,7A,Hard,absent
  Eve,7B,Easy,b
  Fay,7B,Hard,U
  Gus,7B,Hard,
  """
