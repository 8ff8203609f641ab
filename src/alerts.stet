// Mails the admin about an agent that has gone silent.
import json { Json }
import settings
import smtp { Address, Mailbox }
import sql { Row }
import time
import server/db { Tx }
import server/jobs
import server/jobs_sql
import server/mail

// All that a mail says is saved with its job, so that every try sends the same one.
pub data Silence { machine_id: Int, name: Text, last_report_at: Moment?, allowed_seconds: Int }
Silence is Json { is_saved = true }
pub Silence is Row

data Alerts {}

Alerts is jobs_sql.Queue<Text> {
  name = "alerts"
  Value = Silence
}

pub fn add(edit tx: Tx, silence: Silence) {
  claim jobs_sql.Queue.add called

  Alerts {}.add(edit tx, "{silence.machine_id}", silence)
}

pub type Mailer { relay: mail.Relay, sender: Address, admin: Address }

pub fn Mailer.from_settings() -> Mailer {
  claim if succeeds {
    any address_in(setting) returned address {
      setting == "ADMIN_EMAIL" and result.admin == address
    }
  }

  Mailer { admin: address_in("ADMIN_EMAIL"), sender: address_in("MAIL_FROM"), relay: open_relay() }
}

fn address_in(setting: Literal) -> Address {
  settings.parsed(setting, text => Address.parse(text), "an email address")
    else fail settings.invalid(setting, "it isn't set")
}

// Only a relay on this machine that needs no login is reached without TLS.
fn open_relay() -> mail.Relay {
  if settings.has("SMTP_LOGIN") { return mail.relay("SMTP").with_login_from_env("SMTP_LOGIN") }
  mail.relay_plain("SMTP") catch _ { mail.relay("SMTP") }
}

// Runs until the server stops. A mail waits for as long as the relay is down or refuses it.
pub fn Mailer.send_alerts(self) {
  options = jobs.Options { give_up: :not_ever }
  Alerts {}.run_calls(:one_peer, (_: Text, job: jobs.Job<Silence>) => @send(job), options)
}

fn Mailer.send(self, job: jobs.Job<Silence>) {
  // The mail goes to the admin, and its job is only done once the relay has taken it.
  claim before mail.try_send_smtp(_, _, sent) { sent.to.size == 1 and sent.to[0].address == @admin }
  claim if succeeds { mail.try_send_smtp returned :done(_) }

  message = smtp.Mail {
    sender: Mailbox { name: "", address: @sender },
    to: [Mailbox { name: "", address: @admin }],
    subject: "The backup agent on {job.value.name} is silent",
    text: job.value.describe(),
  }

  match mail.try_send_smtp(@relay, job.idempotency_key, message) {
    // A full mailbox or a wrong address can be put right, and this silence gets no other mail.
    :give_up(refusal, _) => fail refusal
    verdict => jobs.require_sent(verdict)
  }
}

fn Silence.describe(self) -> Text {
  since = if @last_report_at is some(last) {
    "its last report, at {last}"
  } else {
    "the machine was added"
  }

  """
    The backup agent on {@name} (machine {@machine_id}) has been silent since {since}.
    Its policy allows {time.format_duration(Duration.from_seconds(@allowed_seconds))} of silence.

    If the machine is no longer in use, retire it.

    """
}
