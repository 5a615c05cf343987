// Mail that tells people when a request needs them or has moved on, and when someone comes to their
// home or leaves it. A mail may be sent after its reader has moved out, so it has only a headline
// and a link, and nothing that anyone wrote.
import error
import json { Json }
import smtp
import server/backend { Tx }
import server/jobs
import server/mail
import ../share/geometry { Reach }
import ./access { Case }
import ./mail_settings { Mailer }
import ./polls { Status }
import ./roles { Role }
import ./state { Apartment, database, Event, Outcome, Poll, State }

// One that's about a move has no request.
data Notification { user_id: Text, request_id: Text?, headline: Text }
Notification is Json { is_saved = true }

data Notifications {}

Notifications is jobs.Queue {
  name = "notifications"
  Value = Notification
}

// ## Who is mailed about a request

pub fn announce_request(edit tx: Tx, case: Case) {
  ask_neighbors(edit tx, case, case.request.subject.reach)
  announce_if_ready(edit tx, case, was: none, now: case.status)
}

// For each entry in a conversation. `db` has the change, though `case` may be from just before it.
pub fn announce(db: State, edit tx: Tx, case: Case, event: Event) {
  (label, household) = (case.poll.home.label, access.askers(db, case))
  match event {
    :wrote => {
      readers = household + access.neighbors(db, case) + managers(tx)
      notify(edit tx, case.id, readers, "There's a new message about {label}'s request")
    }
    :answered(_) => {
      housemates = case.home?.apartment.residents else []
      notify(edit tx, case.id, household, "A neighbor has answered {label}'s request")
      notify(edit tx, case.id, housemates, "A housemate has answered {label}'s request")
      announce_if_ready(edit tx, case, was: case.status, now: latest_status(db, case))
    }
    :decided(outcome) => {
      readers = household + access.neighbors(db, case)
      notify(edit tx, case.id, readers, headline_of(outcome, label))
    }
    :added(added, _) => {
      notify(edit tx, case.id, household, "A direction has been added to {label}'s request")
      if case.status is :open(_) { ask_neighbors(edit tx, case, added) }
    }
  }
}

table headline_of(outcome: Outcome, label: Str) -> Text {
  :permitted(_) | _ => "{label}'s permission has been issued"
  :declined     | _ => "{label}'s request has been declined"
  :withdrawn    | _ => "{label}'s request has been withdrawn"
  :revoked      | _ => "{label}'s permission has been revoked"
}

// Tells those who live in these of an open request's directions that they're asked.
fn ask_neighbors(edit tx: Tx, case: Case, reach: Reach) {
  Poll { home, voices } = case.poll
  reached = voices.filter(voice => home.spot.reaches(voice.apartment.spot, reach))
  readers = reached.flat_map(voice => voice.apartment.residents)
  notify(edit tx, case.id, readers, "{home.label} is asking for your answer")
}

// Tells the managers if a request has just become ready to issue. A new one had no status.
fn announce_if_ready(edit tx: Tx, case: Case, was: Status?, now: Status) {
  if now is :open(:agreed(_)) and was is not some(:open(:agreed(_))) {
    notify(edit tx, case.id, managers(tx), "{case.poll.home.label}'s permission is ready to issue")
  }
}

fn latest_status(db: State, case: Case) -> Status {
  poll = polls.poll_of(db, case.id, case.request)
  polls.status(db, case.id, case.request, poll, case.today)
}

// Their user ids, with the admins'.
fn managers(tx: Tx) -> List<Text> {
  tx.members.list().items.filter(it => it.role >= Role.manager.rank()).map(it => it.id)
}

// ## Who is mailed about a move

// The store calls this in every change, so no route can move someone unannounced.
pub fn announce_moves(before: State, after: State, edit tx: Tx) {
  _ = after.apartments.all_changes(before.apartments, (_, was, now) => {
    if was is some(apartment) { announce_move(edit tx, apartment, now?.residents else []) }
    true
  })
}

// Tells those who lived in an apartment, and have joined, that it now has these residents.
fn announce_move(edit tx: Tx, was: Apartment, residents: [Text]) {
  readers = was.residents.filter(id => tx.members.get(id) is some(member) and not member.invited)
  if residents.any(id => not was.residents.has(id)) {
    notify(edit tx, none, readers, "Someone has been moved into {was.label}")
  }

  if was.residents.any(id => not residents.has(id)) {
    staying = readers.filter(id => residents.has(id))
    leaving = readers.filter(id => not residents.has(id))
    notify(edit tx, none, staying, "Someone has been moved out of {was.label}")
    notify(edit tx, none, leaving, "You have been moved out of {was.label}")
  }
}

// ## Sending

// Nobody is told twice, or of what they did themselves.
fn notify(edit tx: Tx, request_id: Text?, readers: [Text], headline: Str) {
  for user_id in Set.of(readers) {
    if user_id == tx.user_id { continue }
    Notifications {}.add(edit tx, user_id, Notification { user_id, request_id, headline })
  }
}

// Runs until the server stops. `account_mail.send_links` logs what's wrong with the settings.
pub fn send_all() {
  (mailer, site_url) = (mail_settings.mailer(), mail_settings.site_url()) catch _ { return }
  Notifications {}.run_calls(database, :one_peer, job => send(mailer, site_url, job))
}

// If this fails, it's called again later.
fn send(mailer: Mailer, site_url: Href, job: jobs.Job<Notification>) {
  reader = database.members().get(job.value.user_id) else return
  if reader.disabled { return }
  address = smtp.Address.parse_international(reader.name)
    else fail jobs.give_up(error.other("the address isn't valid"))

  link = link_of(site_url, job.value)
  message = smtp.Mail {
    sender: smtp.Mailbox { name: "", address: mailer.sender },
    to: [smtp.Mailbox { name: "", address }],
    subject: job.value.headline,
    text: "{job.value.headline}.\n\n{link}\n",
  }

  jobs.require_sent(mail.try_send_smtp(mailer.relay, job.idempotency_key, message))
}

// The building's screen shows who lives where, but not to someone who has no apartment.
fn link_of(site_url: Href, notification: Notification) -> Href {
  if notification.request_id is some(id) { return "{site_url}/requests/{id}" }
  has_home = database.state().home_of(notification.user_id) is not none
  if has_home { "{site_url}/building" } else { "{site_url}/" }
}
