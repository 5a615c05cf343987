// The mail that a scene's server has sent.
import server/scenarios { Checkpoint, checkpoint, last_as_reply, wait }

const logins: List<Text> = [
  "admin", "meg", "max", "ann", "al", "bo", "bea", "cy", "ed", "flo", "gil", "hal", "ida", "double",
]

// Who has been mailed, once for each mail.
pub fn mailed(since: Checkpoint) -> Text {
  wait(30s)
  logins
    .flat_map(login => since.outgoing_calls("MAIL {login}@example.com").map(_ => Text(login)))
    .join(" ")
}

// Who is mailed because of these steps alone.
pub fn mailed_by(steps: fn()) -> Text {
  wait(30s)
  since = checkpoint()
  steps()
  mailed(since)
}

// Each mail to them, as its headline and then its link.
pub fn mails_to(login: Str, since: Checkpoint) -> List<Text> {
  since.outgoing_calls("MAIL {login}@example.com").map(call => {
    last_as_reply([call]).body.lines().filter(line => not line.is_empty()).join(" ")
  })
}
