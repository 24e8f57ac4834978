// Why a request was rejected. The client gets "ERR", the word and the explanation. Reasons that a
// client would handle alike share a word.
pub table Rejection | word: Str      | ends_connection: Bool | explanation: Str {
  unauthorized      | "unauthorized" | true                  | "begin with AUTH tablet TOKEN or AUTH coordinator TOKEN"
  forbidden         | "forbidden"    | false                 | "only the coordinator may do that"
  unknown           | "unknown"      | true                  | "there is no such command"
  too_long          | "too_long"     | true                  | "the line is too long"
  arguments         | "arguments"    | false                 | "the command has too few or too many words"
  bad_name          | "bad_name"     | false                 | "a name is 1 to 64 ASCII letters, digits, dots, dashes or underscores"
  bad_time          | "bad_time"     | false                 | "write a time as 2027-01-07T08:30:00Z or 2027-01-07T09:30:00+01:00"
  bad_closing       | "bad_time"     | false                 | "write a closing time as HH:MM, from 00:01 to 23:59, or as none"
  bad_date          | "bad_date"     | false                 | "write a date as 2027-01-07"
  bad_range         | "bad_range"    | false                 | "give the first date and then the last, spanning at most 366 days"
  bad_ratios        | "bad_ratios"   | false                 | "give a rule, then MONTHS:CHILDREN (1 to 40) from 0 months"
  name_taken        | "name_taken"   | false                 | "a child and an adult can't share a name"
  child_exists      | "name_taken"   | false                 | "a child has that name, so use another, or FORGET the name first if its entry was wrong"
  void              | "void"         | false                 | "a void is for good, so to put that event back, send it with a slightly different time"
  no_ratios         | "no_ratios"    | false                 | "no RATIOS apply on that day"
  future            | "future"       | false                 | "that is still to come, by the server's clock"
  quota             | "quota"        | false                 | "this sender has written too much today, so send it again tomorrow"
  too_big           | "too_big"      | false                 | "that is too much to work out, so look for wrong events with EVENTS and WHO"
  summary_too_big   | "too_big"      | false                 | "that is too much to work out, so ask for fewer days, or look for wrong events with EVENTS and WHO"
  down              | "down"         | true                  | "the server can't do that now, so send it again later"
}

pub fn Rejection.reply(self) -> Text { "ERR {@word} {@explanation}\n" }
