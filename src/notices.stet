// Emails that tell growers when a ballot needs them. Each is queued in the change that causes it,
// and has only a headline and a link, so no need, limit or vote travels by mail.
import error
import json { Json }
import smtp
import time
import server/backend { Tx }
import server/jobs
import server/mail
import ./access
import ./mail_settings
import ./roles
import ./state { database, State }

data Notice { member_id: Text, ballot_id: Text, headline: Text }
Notice is Json { is_saved = true }

data Outbox {}

Outbox is jobs.Queue {
  name = "notices"
  Value = Notice
}

// What a notice is about: where the ballot is up to, one of its short days, bins that another's
// limit has moved, or the grower's own limit.
pub type Matter = progress | short_day(time.Date) | moved_bins | own_limit

// Jobs are retried in any order, so old news could arrive after what corrects it. To stop that, a
// notice replaces any that's still waiting for the same person on the same matter.
pub fn tell(db: State, edit tx: Tx, ballot_id: Str, member_id: Str, matter: Matter, news: Str) {
  headline = "{access.find_ballot(db, ballot_id).title}: {news}"
  owner = match matter {
    :progress => "{ballot_id} {member_id}"
    :short_day(date) => "{ballot_id} {member_id} {date}"
    :moved_bins => "{ballot_id} {member_id} bins"
    :own_limit => "{ballot_id} {member_id} limit"
  }

  Outbox {}.remove_for(edit tx, owner)
  Outbox {}.add(edit tx, owner, Notice { member_id, ballot_id, headline })
}

// Tells the growers who have a need in the ballot.
pub fn tell_those_in(db: State, edit tx: Tx, ballot_id: Str, matter: Matter, news: Str) {
  for (_, grower_id) in db.needs.all().under(ballot_id).keys() {
    tell(db, edit tx, ballot_id, grower_id, matter, news)
  }
}

pub fn tell_all_growers(db: State, edit tx: Tx, ballot_id: Str, news: Str) {
  for id in db.names.all().keys() {
    is_grower = tx.members.get(id) is some(member) and roles.with_rank(member.role) is :grower
    if is_grower { tell(db, edit tx, ballot_id, id, :progress, news) }
  }
}

// Sends the queued notices until the server stops.
pub fn send_queued() {
  // A notice that's already on its way can't be replaced, so the next one waits for it.
  options = jobs.Options { max_concurrent_per_owner: 1 }
  Outbox {}.run_calls(database, :one_peer, send, options: options)
}

fn send(job: jobs.Job<Notice>) {
  notice = job.value
  member = database.members().get(notice.member_id) else return

  // Until an invitation is accepted, its address may be a stranger's.
  if member.disabled or member.invited { return }

  address =
    smtp.Address.parse_international(member.name) else fail jobs.give_up(error.other("bad address"))
  mailer = mail_settings.mailer()
  link: Href = "{mail_settings.site_url()}/ballots/{notice.ballot_id}"
  message = smtp.Mail {
    sender: smtp.Mailbox { name: "Traffic office", address: mailer.sender },
    to: [smtp.Mailbox { name: "", address }],
    subject: notice.headline,
    text: "{notice.headline}.\n\n{link}\n",
  }

  jobs.require_sent(mail.try_send_smtp(mailer.relay, job.idempotency_key, message))
}
