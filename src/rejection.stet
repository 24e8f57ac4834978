// Why a request was rejected. The client gets "ERR", a word and the explanation.
pub table Rejection | ends_connection: Bool | explanation: Str {
  unauthorized      | true                  | "begin with AUTH tablet TOKEN or AUTH coordinator TOKEN"
  forbidden         | false                 | "only the coordinator may do that"
  unknown           | true                  | "there is no such command"
  too_long          | true                  | "the line is too long"
  arguments         | false                 | "the command has too few or too many words"
  bad_name          | false                 | "a name is 1 to 64 ASCII letters, digits, dots, dashes or underscores"
  bad_time          | false                 | "write a time as 2027-01-07T08:30:00Z or 2027-01-07T09:30:00+01:00"
  bad_closing       | false                 | "write a closing time as HH:MM, from 00:01 to 23:59, or as none"
  bad_date          | false                 | "write a date as 2027-01-07"
  bad_range         | false                 | "give the first date and then the last, spanning at most 366 days"
  bad_ratios        | false                 | "give a rule, then MONTHS:CHILDREN (1 to 40) from 0 months"
  name_taken        | false                 | "a child and an adult can't share a name"
  child_exists      | false                 | "a child has that name, so use another, or FORGET the name first if its entry was wrong"
  void              | false                 | "a void is for good, so to put that event back, send it with a slightly different time"
  no_ratios         | false                 | "no RATIOS apply on that day"
  future            | false                 | "that is still to come, by the server's clock"
  quota             | false                 | "this sender has written too much today, so send it again tomorrow"
  too_big           | false                 | "that is too much to work out, so look for wrong events with EVENTS and WHO"
  summary_too_big   | false                 | "that is too much to work out, so ask for fewer days, or look for wrong events with EVENTS and WHO"
  down              | true                  | "the server can't do that now, so send it again later"
}

pub fn Rejection.reply(self) -> Text {
  // A client gets one word for a name that's taken, whoever has it, one for any wrong time, and one
  // for any read that's too big.
  word = match self {
    :child_exists => Rejection.name_taken.name
    :bad_closing => Rejection.bad_time.name
    :summary_too_big => Rejection.too_big.name
    else => @name
  }

  "ERR {word} {@explanation}\n"
}
