// A manager may only sign in once a month, so they're emailed when an explanation is returned. The
// email has just a link, and none of the branch's figures.
import error
import json { Json }
import smtp
import server/backend { Tx }
import server/jobs
import server/mail
import ./mail_settings { Mailer }
import ./state { State, database }

data Notice { manager_id: Text, branch_id: Text, number: Int }
Notice is Json { is_saved = true }

data Notices {}

Notices is jobs.Queue {
  name = "notices"
  Value = Notice
}

pub fn tell_managers(db: State, edit tx: Tx, branch_id: Str, number: Int) {
  for manager_id, posted_to in db.postings.all().to_map() {
    if posted_to == branch_id {
      Notices {}.add(edit tx, branch_id, Notice { manager_id, branch_id, number })
    }
  }
}

// Runs until the server stops. account_mail.stet logs what's wrong with the settings.
pub fn send_queued() {
  (mailer, site_url) = (mail_settings.mailer(), mail_settings.site_url()) catch _ { return }
  Notices {}.run_calls(database, :one_peer, job => send(mailer, site_url, job))
}

fn send(mailer: Mailer, site_url: Href, job: jobs.Job<Notice>) {
  Notice { manager_id, branch_id, number } = job.value
  manager = database.members().get(manager_id) else return
  if manager.disabled { return }

  address = smtp.Address.parse_international(manager.name)
    else fail jobs.give_up(error.other("bad address"))
  link: Href = "{site_url}/branches/{branch_id}/explanations/{number}"
  message = smtp.Mail {
    sender: smtp.Mailbox { name: "", address: mailer.sender },
    to: [smtp.Mailbox { name: "", address }],
    subject: "An explanation has been returned to your branch",
    text: "{link}\n\nOpen that link to read the reviewer's note, and to revise the explanation.\n",
  }

  jobs.require_sent(mail.try_send_smtp(mailer.relay, job.idempotency_key, message))
}
