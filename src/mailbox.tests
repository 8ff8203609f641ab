// How a scene reads the mail that the server has sent since a checkpoint, and troubles its relay.
import server/scenarios {
  Checkpoint, Reply, becomes_true, checkpoint, consistently, day, last_as_reply, move_clock,
  set_peer,
}
import ./scenes { TestMachine, admin_email }

// The oldest comes first.
pub fn mails(since: Checkpoint) -> List<Reply> {
  since.outgoing_calls("MAIL").map(call => last_as_reply([call]))
}

pub fn last_mail(since: Checkpoint) -> Reply { last_as_reply(since.outgoing_calls("MAIL")) }

// After a crash a mail may be sent again, with the same Message-ID. A mailbox shows it once.
pub fn distinct_mails(since: Checkpoint) -> List<Reply> {
  var sent = mails(since).sorted_by(mail => mail.header("message-id"))
  sent.dedup_by(mail => mail.header("message-id"))
  sent
}

// Returns the text of each mail about a machine.
pub fn mails_about(since: Checkpoint, machine: TestMachine) -> List<Text> {
  mails(since).map(mail => copy mail.body).filter(text => text.contains("(machine {machine.id})"))
}

// Returns what the latest mail says about each hold.
pub fn mailed_losses(since: Checkpoint) -> List<Text> {
  last_mail(since).body.lines().filter(line => line.starts_with("Hold ")).map(line => Text(line))
}

pub fn count_mails_to(since: Checkpoint, address: Str) -> Int {
  since.outgoing_calls("MAIL {address}").size
}

pub fn admin_is_mailed_within(since: Checkpoint, time: Duration) -> Bool {
  becomes_true(time, () => count_mails_to(since, admin_email) > 0)
}

// True if the admin has had this many mails within a few seconds, and then gets no more.
pub fn mails_settle_at(since: Checkpoint, count: Int) -> Bool {
  becomes_true(5s, () => count_mails_to(since, admin_email) == count)
    and consistently(5s, () => mails(since).size == count)
}

// ## The relay

// Lets a week pass, and gives the server time to try its mail each day.
pub fn pass_a_week() {
  for _ in 0..7 {
    move_clock(day)
    scenarios.wait(5s)
  }
}

// Moves on a day, and has the relay answer with this code. The server has to try it `soon`.
pub fn refuse_next_try(code: Int, soon: Duration = 2m) {
  set_peer("smtp", :status(code))
  this_try = checkpoint()
  move_clock(day)
  expect becomes_true(soon, () => not this_try.outgoing_calls("RCPT").is_empty())
  scenarios.wait(1s)
}
