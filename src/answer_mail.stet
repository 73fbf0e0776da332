// The mail that tells a resident that their letter has been answered. It has only a link, so
// nothing from a letter leaves the server.
import error
import logging
import smtp
import server/backend { Tx }
import server/jobs
import server/mail
import ./mail_settings { Mailer }
import ./state { database }

// Each job holds a resident's id.
data AnswerNotices {}

AnswerNotices is jobs.Queue { name = "answer_notices" }

// Call this in the change that publishes, so that a crash can't lose the mail.
pub fn notify(edit tx: Tx, plan_id: Str, resident_ids: Set<Text>) {
  for id in resident_ids { AnswerNotices {}.add(edit tx, plan_id, id) }
}

// Sends the queued mail until the server stops. Without settings for mail, it stays in the queue.
pub fn send_queued() {
  (mailer, site_url) = mail_settings.mailer_and_site() catch e {
    logging.warn("residents won't be told of their answers, since mail can't be sent: {e}")
    return
  }

  AnswerNotices {}.run_calls(database, :one_peer, job => send(mailer, site_url, job))
}

fn send(mailer: Mailer, site_url: Href, job: jobs.Job<Text>) {
  resident = database.members().get(job.value) else return
  if resident.disabled { return }
  address = smtp.Address.parse_international(resident.name)
    else fail jobs.give_up(error.other("bad address"))

  link: Href = "{site_url}/letters"
  message = smtp.Mail {
    sender: smtp.Mailbox { name: "", address: mailer.sender },
    to: [smtp.Mailbox { name: "", address }],
    subject: "The town has answered your letter",
    text: "Sign in to read your letter, with the answers between its paragraphs:\n\n{link}\n",
  }

  jobs.require_sent(mail.try_send_smtp(mailer.relay, job.idempotency_key, message))
}
