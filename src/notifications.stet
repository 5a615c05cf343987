// Mail that tells people when a request needs them or has moved on, and when someone comes to their
// home or leaves it. A mail may be sent after its reader has moved out, so it has only a headline
// and a link, and nothing that anyone wrote.
import error
import json { Json }
import smtp
import server/backend { Tx }
import server/jobs
import server/mail
import ../share/geometry { Reach }
import ./access { Case }
import ./mail_settings { Mailer }
import ./roles { Role }
import ./state { Apartment, database, Event, Poll, State }

// One that's about a move has no request.
data Notification { user_id: Text, request_id: Text?, headline: Text }
Notification is Json { is_saved = true }

data Notifications {}

Notifications is jobs.Queue {
  name = "notifications"
  Value = Notification
}

pub fn announce_request(edit tx: Tx, case: Case) {
  ask_neighbors(edit tx, case, case.request.subject.reach)
  if case.status is :open(:agreed(_)) { announce_ready(edit tx, case) }
}

// Tells those who live in these of an open request's directions that they're asked.
fn ask_neighbors(edit tx: Tx, case: Case, reach: Reach) {
  Poll { home, voices } = case.poll
  reached = voices.filter(voice => home.spot.reaches(voice.apartment.spot, reach))
  readers = reached.flat_map(voice => voice.apartment.residents)
  notify(edit tx, case.id, readers, "{home.label} is asking for your answer")
}

pub fn announce_ready(edit tx: Tx, case: Case) {
  headline = "{case.poll.home.label}'s permission is ready to issue"
  notify(edit tx, case.id, managers(tx), headline)
}

// Their user ids, with the admins'.
fn managers(tx: Tx) -> List<Text> {
  tx.members.list().items.filter(it => it.role >= Role.manager.rank()).map(it => it.id)
}

// The household hears of everything. Of the answers, a neighbor hears only of their own
// apartment's, and of added directions, only of the one that reaches them. The managers hear of
// every message.
pub fn announce(db: State, edit tx: Tx, case: Case, event: Event) {
  var readers = access.askers(db, case)
  if event is :wrote | :decided(_) { readers += access.neighbors(db, case) }
  if event is :wrote { readers += managers(tx) }
  notify(edit tx, case.id, readers, headline_of(event, case.poll.home.label))
  if event is :answered(_) and case.home is some(home) {
    headline = "A housemate has answered {case.poll.home.label}'s request"
    notify(edit tx, case.id, home.apartment.residents, headline)
  }

  if event is :added(added, _) and case.status is :open(_) { ask_neighbors(edit tx, case, added) }
}

table headline_of(event: Event, label: Str) -> Text {
  :wrote                  | _ => "There's a new message about {label}'s request"
  :answered(_)            | _ => "A neighbor has answered {label}'s request"
  :decided(:permitted(_)) | _ => "{label}'s permission has been issued"
  :decided(:declined)     | _ => "{label}'s request has been declined"
  :decided(:withdrawn)    | _ => "{label}'s request has been withdrawn"
  :decided(:revoked)      | _ => "{label}'s permission has been revoked"
  :added(_, _)            | _ => "A direction has been added to {label}'s request"
}

// The store calls this in every change, so no route can move someone unannounced.
pub fn announce_moves(before: State, after: State, edit tx: Tx) {
  _ = after.apartments.all_changes(before.apartments, (_, was, now) => {
    if was is some(apartment) { announce_move(edit tx, apartment, now?.residents else []) }
    true
  })
}

// Tells those who lived in an apartment, and have joined, that it now has these residents.
fn announce_move(edit tx: Tx, was: Apartment, residents: [Text]) {
  readers = was.residents.filter(id => tx.members.get(id) is some(member) and not member.invited)
  if residents.any(id => not was.residents.has(id)) {
    notify(edit tx, none, readers, "Someone has been moved into {was.label}")
  }

  if was.residents.any(id => not residents.has(id)) {
    staying = readers.filter(id => residents.has(id))
    leaving = readers.filter(id => not residents.has(id))
    notify(edit tx, none, staying, "Someone has been moved out of {was.label}")
    notify(edit tx, none, leaving, "You have been moved out of {was.label}")
  }
}

// Nobody is told twice, or of what they did themselves.
fn notify(edit tx: Tx, request_id: Text?, readers: [Text], headline: Str) {
  for user_id in Set.of(readers) {
    if user_id == tx.user_id { continue }
    Notifications {}.add(edit tx, user_id, Notification { user_id, request_id, headline })
  }
}

// Runs until the server stops. `account_mail.send_links` logs what's wrong with the settings.
pub fn send_all() {
  (mailer, site_url) = (mail_settings.mailer(), mail_settings.site_url()) catch _ { return }
  Notifications {}.run_calls(database, :one_peer, job => send(mailer, site_url, job))
}

// If this fails, it's called again later.
fn send(mailer: Mailer, site_url: Href, job: jobs.Job<Notification>) {
  reader = database.members().get(job.value.user_id) else return
  if reader.disabled { return }
  address = smtp.Address.parse_international(reader.name)
    else fail jobs.give_up(error.other("the address isn't valid"))

  link = link_of(site_url, job.value)
  message = smtp.Mail {
    sender: smtp.Mailbox { name: "", address: mailer.sender },
    to: [smtp.Mailbox { name: "", address }],
    subject: job.value.headline,
    text: "{job.value.headline}.\n\n{link}\n",
  }

  jobs.require_sent(mail.try_send_smtp(mailer.relay, job.idempotency_key, message))
}

// The building's screen shows who lives where, but not to someone who has no apartment.
fn link_of(site_url: Href, notification: Notification) -> Href {
  if notification.request_id is some(id) { return "{site_url}/requests/{id}" }
  has_home = database.state().apartments.find(it => it.resident, notification.user_id) is not none
  if has_home { "{site_url}/building" } else { "{site_url}/" }
}
