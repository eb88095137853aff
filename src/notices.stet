// Emails that tell growers when a ballot needs them. Each is queued in the change that causes it,
// and has only a headline and a link, so no need or vote travels by mail.
import error
import json { Json }
import smtp
import server/backend { Tx }
import server/jobs
import server/mail
import ./access
import ./mail_settings
import ./roles
import ./state { database, State }

data Notice { member_id: Text, ballot_id: Text, headline: Text }
Notice is Json { is_saved = true }

data Outbox {}

Outbox is jobs.Queue {
  name = "notices"
  Value = Notice
}

pub fn tell(db: State, edit tx: Tx, ballot_id: Str, member_id: Str, news: Str) {
  headline = "{access.find_ballot(db, ballot_id).title}: {news}"
  Outbox {}.add(edit tx, ballot_id, Notice { member_id, ballot_id, headline })
}

// Tells the growers who have a need in the ballot.
pub fn tell_those_in(db: State, edit tx: Tx, ballot_id: Str, news: Str) {
  for (_, grower_id) in db.needs.all().under(ballot_id).keys() {
    tell(db, edit tx, ballot_id, grower_id, news)
  }
}

pub fn tell_all_growers(db: State, edit tx: Tx, ballot_id: Str, news: Str) {
  for id in db.names.all().keys() {
    is_grower = tx.members.get(id) is some(member) and roles.with_rank(member.role) is :grower
    if is_grower { tell(db, edit tx, ballot_id, id, news) }
  }
}

// Sends the queued notices until the server stops.
pub fn send_queued() { Outbox {}.run_calls(database, :one_peer, send) }

fn send(job: jobs.Job<Notice>) {
  notice = job.value
  member = database.members().get(notice.member_id) else return

  // Until an invitation is accepted, its address may be a stranger's.
  if member.disabled or member.invited { return }

  address =
    smtp.Address.parse_international(member.name) else fail jobs.give_up(error.other("bad address"))
  mailer = mail_settings.mailer()
  link: Href = "{mail_settings.site_url()}/ballots/{notice.ballot_id}"
  message = smtp.Mail {
    sender: smtp.Mailbox { name: "Traffic office", address: mailer.sender },
    to: [smtp.Mailbox { name: "", address }],
    subject: notice.headline,
    text: "{notice.headline}.\n\n{link}\n",
  }

  jobs.require_sent(mail.try_send_smtp(mailer.relay, job.idempotency_key, message))
}
