// Mails the admin an alert. There are two kinds: an agent's silence, and a loss of held snapshots.
import json { Json }
import settings
import smtp { Address, Mailbox }
import sql { Row }
import time
import server/db { Tx }
import server/jobs { Job }
import server/jobs_sql
import server/mail

// All that a mail says is saved with its job, so that every try sends the same one.
trait Alert {
  subject(self) -> Text
  body(self) -> Text
}

// A silence that has outlasted its machine's policy.
pub data Silence { machine_id: Int, name: Text, last_report_at: Moment?, allowed_seconds: Int }
Silence is Json { is_saved = true }
pub Silence is Row

data Silences {}

Silences is jobs_sql.Queue<Text> {
  name = "alerts"  // Another name would leave the jobs that are already saved behind.
  Value = Silence
}

pub fn add_silence(edit tx: Tx, silence: Silence) {
  claim jobs_sql.Queue.add called

  Silences {}.add(edit tx, "{silence.machine_id}", silence)
}

// What one report cost a machine's holds.
pub data Loss { machine_id: Int, name: Text, holds: List<HoldLoss> }
pub data HoldLoss { id: Int, reason: Text, count: Int }
Loss is Json { is_saved = true }

data Losses {}

Losses is jobs_sql.Queue<Text> {
  name = "losses"
  Value = Loss
}

pub fn add_loss(edit tx: Tx, loss: Loss) {
  claim jobs_sql.Queue.add called

  Losses {}.add(edit tx, "{loss.machine_id}", loss)
}

pub type Mailer { relay: mail.Relay, sender: Address, admin: Address }

pub fn Mailer.from_settings() -> Mailer {
  claim if succeeds {
    any address_in(setting) returned address {
      setting == "ADMIN_EMAIL" and result.admin == address
    }
  }

  Mailer { admin: address_in("ADMIN_EMAIL"), sender: address_in("MAIL_FROM"), relay: open_relay() }
}

fn address_in(setting: Literal) -> Address {
  settings.parsed(setting, text => Address.parse(text), "an email address")
    else fail settings.invalid(setting, "it isn't set")
}

// Only a relay on this machine that needs no login is reached without TLS.
fn open_relay() -> mail.Relay {
  if settings.has("SMTP_LOGIN") { return mail.relay("SMTP").with_login_from_env("SMTP_LOGIN") }
  mail.relay_plain("SMTP") catch _ { mail.relay("SMTP") }
}

// A mail waits for as long as the relay is down or refuses it.
fn until_sent() -> jobs.Options { jobs.Options { give_up: :not_ever } }

// These two run until the server stops.
pub fn Mailer.send_silences(self) {
  Silences {}.run_calls(:one_peer, (_: Text, job: Job<Silence>) => @send(job), until_sent())
}

pub fn Mailer.send_losses(self) {
  Losses {}.run_calls(:one_peer, (_: Text, job: Job<Loss>) => @send(job), until_sent())
}

fn Mailer.send<A: Alert>(self, job: Job<A>) {
  // The mail goes to the admin, and its job is only done once the relay has taken it.
  claim before mail.try_send_smtp(_, _, sent) { sent.to.size == 1 and sent.to[0].address == @admin }
  claim if succeeds { mail.try_send_smtp returned :done(_) }

  message = smtp.Mail {
    sender: Mailbox { name: "", address: @sender },
    to: [Mailbox { name: "", address: @admin }],
    subject: job.value.subject(),
    text: job.value.body(),
  }

  match mail.try_send_smtp(@relay, job.idempotency_key, message) {
    // A full mailbox or a wrong address can be put right, and this news gets no other mail.
    :give_up(refusal, _) => fail refusal
    verdict => jobs.require_sent(verdict)
  }
}

Silence is Alert {
  fn subject(self) -> Text { "The backup agent on {@name} is silent" }

  fn body(self) -> Text {
    since = if @last_report_at is some(last) {
      "its last report, at {last}"
    } else {
      "the machine was added"
    }

    """
      The backup agent on {@name} (machine {@machine_id}) has been silent since {since}.
      Its policy allows {time.format_duration(Duration.from_seconds(@allowed_seconds))} of silence.

      If the machine is no longer in use, retire it.

      """
  }
}

Loss is Alert {
  fn subject(self) -> Text { "Held snapshots on {@name} were deleted" }

  fn body(self) -> Text {
    lines = @holds.map(hold => {
      "Hold {hold.id} lost {hold.count.with_noun("snapshot", "snapshots")}. Its reason: {hold.reason}"
    })

    """
      The backup agent on {@name} (machine {@machine_id}) reported held snapshots as deleted.

      {lines.join("\n")}

      """
  }
}
