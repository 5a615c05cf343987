// A manager doesn't issue or decline over an answer that they haven't been shown.
import test_tabs { BrowserTab, css }
import server/scenarios { TestClient, wait }
import ../share/consent { Choice }
import ../share/subject { Note }
import ./conversation
import ./helpers/accounts { id_of, signed_in }
import ./helpers/alder_court { Court, alder_court, apartment_id }
import ./helpers/inboxes { mailed_by }
import ./helpers/lookups { awaited, status_of }
import ./helpers/screens { screen_of }
import ./helpers/steps { asks, day, replies }
import ./main { play }
import ./residents

with scenarios, test_tabs

// Each answer in the dialog, followed by its note if it has one.
fn answers_in_dialog(tab: BrowserTab) -> List<Text> { tab.texts(css("dialog li p")) }

fn was_stopped(tab: BrowserTab) -> Bool { tab.count(css("dialog .form-error")) == 1 }

test "a manager who is declining is stopped once by answers that leave the request waiting" {
  play(() => {
    court = alder_court()
    id = asks(court.ann)
    tab = screen_of(court.meg, id)
    tab.click("Decline the request")
    tab.type("Reason", "Nobody has answered")
    replies(court.bo, id, :agree)
    replies(court.cy, id, :agree)
    expect mailed_by(() => tab.click("Decline")) == ""
    expect was_stopped(tab) and awaited(court.ann, id) == ["Loft"]
    expect answers_in_dialog(tab) == ["Bo Lindqvist (1B) agreed", "Cy Tanaka (2A) agreed"]
    expect tab.value("Reason") == "Nobody has answered"
    tab.click("Decline")
    expect status_of(court.ann, id) == :declined and tab.is_visible("Nobody has answered")
  })
}

test "a manager who is declining is stopped once if one refusal gives way to another" {
  play(() => {
    court = alder_court()
    id = asks(court.ann, :all_around, "A grill", topic: :grill)
    replies(court.cy, id, :refuse)
    tab = screen_of(court.meg, id)
    tab.click("Decline the request")
    tab.type("Reason", "Cy is against it")
    replies(court.bo, id, :refuse)
    replies(court.cy, id, :agree)
    tab.click("Decline")
    expect was_stopped(tab) and status_of(court.ann, id) == :open(:refused)
    expect answers_in_dialog(tab) == ["Bo Lindqvist (1B) refused", "Cy Tanaka (2A) agreed"]
    tab.click("Decline")
    expect status_of(court.ann, id) == :declined
  })
}

test "a manager who is issuing on a phone is stopped for each new note, even on the same choice" {
  play(() => {
    court = alder_court()
    id = asks(court.ann, :below_and_beside)
    replies(court.cy, id, :trial(day(4, 1)))
    replies(court.bo, id, :agree)
    tab = screen_of(court.meg, id)
    tab.resize(360, 700)
    tab.click("Issue the permission")

    var shown = List<Text>()
    for note in [Note.of("Only before 8 pm") else never, "Only before 7 pm"] {
      replies(court.bo, id, :trial(day(5, 1)), note)
      tab.click("Issue")
      expect was_stopped(tab) and status_of(court.ann, id) == :open(:agreed(day(4, 1)))
      shown += ["Bo Lindqvist (1B) allowed a trial until May 1, 2027", note]
      expect answers_in_dialog(tab) == shown and not tab.overflows_horizontally(css("dialog"))
      expect tab.bounding_boxes(css("dialog li p")).all(box => {
        box.x >= 0.0 and box.x + box.width <= 360.0 and box.y >= 0.0 and box.y + box.height <= 700.0
      })
    }

    tab.click("Issue")
    expect status_of(court.ann, id) == :permitted(day(4, 1))
  })
}

test "a message or another request's answer doesn't stop issuing, nor an answer withdrawing" {
  play(() => {
    court = alder_court()
    (piano, grill) = (asks(court.ann, :below), asks(court.ann, :below, "A grill", topic: :grill))
    replies(court.bo, piano, :agree)
    megs_tab = screen_of(court.meg, piano)
    megs_tab.click("Issue the permission")
    court.bo.send(Server.conversation.write(piano, "When does it come?"))
    replies(court.bo, grill, :agree)
    delay = each(0s, 30s)  // whether the page has heard of it by then
    wait(delay)
    megs_tab.click("Issue")
    expect status_of(court.ann, piano) == :permitted(none)

    pet = asks(court.ann, :all_around, "A cat", topic: :pet)
    anns_tab = screen_of(court.ann, pet)
    anns_tab.click("Withdraw the request")
    replies(court.bo, pet, :agree)
    wait(delay)
    anns_tab.click("Withdraw")
    expect status_of(court.ann, pet) == :withdrawn
  })
}

test "an answer that was on the screen before the dialog opened doesn't stop a manager" {
  play(() => {
    court = alder_court()
    id = asks(court.ann)
    tab = screen_of(court.meg, id)
    tab.click("Decline the request")
    replies(court.bo, id, :agree)
    tab.click("Cancel")
    replies(court.cy, id, :agree)
    wait(30s)
    tab.click("Decline the request")
    expect answers_in_dialog(tab).is_empty()
    tab.type("Reason", "The Loft won't answer")
    tab.click("Decline")
    expect status_of(court.ann, id) == :declined
  })
}

test "a manager is stopped just once if the page has heard of only the first of two answers" {
  play(() => {
    court = alder_court()
    id = asks(court.ann)
    tab = screen_of(court.meg, id)
    tab.click("Decline the request")
    tab.type("Reason", "Nobody has answered")
    wait(30s)
    replies(court.bo, id, :refuse)
    replies(court.bea, id, :agree)
    expect tab.texts(css(".standing h2")) == ["Refused for now"]
    tab.click("Decline")
    expect answers_in_dialog(tab) == ["Bo Lindqvist (1B) refused", "Bea Marchetti (1B) agreed"]
    wait(each(0s, 30s))
    tab.click("Decline")
    expect status_of(court.ann, id) == :declined
  })
}

test "a move under the dialog stops a manager once, and isn't listed as an answer" {
  play(() => {
    (court, admin) = (alder_court(), signed_in("admin"))
    id = asks(court.ann, :below_and_beside)
    for neighbor in [court.bo, court.cy] { replies(neighbor, id, :agree) }
    tab = screen_of(court.meg, id)
    tab.click("Issue the permission")
    tab.type("Conditions, if any", "Not after nine")
    admin.send(Server.residents.move_out(apartment_id(admin, "2A"), id_of(admin, "cy")))
    wait(each(0s, 30s))

    tab.click("Issue")
    expect was_stopped(tab) and not tab.is_visible("New answers")
    expect tab.has_text(css("dialog"), "1B agreed. 2A and 2C are vacant.")
    expect tab.value("Conditions, if any") == "Not after nine"
    tab.click("Issue")
    expect tab.texts(css(".permit dd"))[2..4] == ["1B", "Not after nine"]
  })
}

// The card has to notice this, since the dialog isn't there yet.
test "a change to the terms stops a manager once, even if it came before the dialog opened" {
  play(() => {
    court = alder_court()
    id = asks(court.ann, :below)
    replies(court.bo, id, :agree)
    tab = screen_of(court.meg, id)
    replies(court.bo, id, :trial(day(4, 1)))
    wait(30s)
    tab.click("Issue the permission")
    tab.click("Issue")
    expect was_stopped(tab) and not tab.is_visible("New answers")
    tab.click("Issue")
    expect status_of(court.ann, id) == :permitted(day(4, 1))
  })
}

test "a dialog keeps nothing from the one before it" {
  play(() => {
    court = alder_court()
    id = asks(court.ann, :below)
    tab = screen_of(court.meg, id)
    tab.click("Decline the request")
    tab.type("Reason", "Nobody has answered")
    replies(court.bo, id, :agree)
    wait(each(0s, 30s))
    tab.click("Decline")
    expect was_stopped(tab) and tab.is_visible("New answers")
    expect answers_in_dialog(tab) == ["Bo Lindqvist (1B) agreed"]

    tab.click("Cancel")
    tab.click("Issue the permission")
    expect not was_stopped(tab) and not tab.is_visible("New answers")
    expect tab.value("Conditions, if any") == ""
    tab.click("Issue")
    expect status_of(court.ann, id) == :permitted(none)
  })
}

test "someone who is withdrawing is stopped once if it becomes ready, and is shown no answers" {
  play(() => {
    court = alder_court()
    id = asks(court.ann, :below, "A grill", topic: :grill)
    tab = screen_of(court.ann, id)
    tab.click("Withdraw the request")
    tab.type("A note, if you like", "Sold it")
    replies(court.bo, id, :agree)
    wait(each(0s, 30s))
    tab.click("Withdraw")
    expect was_stopped(tab) and answers_in_dialog(tab).is_empty()
    expect tab.value("A note, if you like") == "Sold it"
    tab.click("Withdraw")
    expect status_of(court.ann, id) == :withdrawn
  })
}

// ## Whatever happens under an open dialog

table Neighbor | who: Str {
  bo           | "Bo Lindqvist (1B)"
  bea          | "Bea Marchetti (1B)"
  cy           | "Cy Tanaka (2A)"
}

table Reply   | choice: Choice    | deed: Str {
  agree       | :agree            | "agreed"
  refuse      | :refuse           | "refused"
  short_trial | :trial(day(4, 1)) | "allowed a trial until Apr 1, 2027"
  long_trial  | :trial(day(5, 1)) | "allowed a trial until May 1, 2027"
}

type Step =
  | answer(Neighbor, Reply, has_note: Bool)
  | answer_another_request(Neighbor)
  | write(Neighbor)
  | pause  // long enough for the page to hear of it all
  | press
  | press_overtaken_by(Neighbor, Reply)

type Steps = List<Step> where it.size <= 8

data Sitting {
  court: Court,
  id: Text,
  tab: BrowserTab,
  is_issuing: Bool,
  is_refusing: (Bool, Bool) = (false, false),  // 1B and 2A
  lines: List<Text> = [],                      // of the answers since the dialog opened
  has_unseen_answer: Bool = false,
}

fn Sitting.client(self, neighbor: Neighbor) -> read TestClient {
  match neighbor {
    :bo => @court.bo
    :bea => @court.bea
    :cy => @court.cy
  }
}

fn Sitting.answer(edit self, neighbor: Neighbor, reply: Reply, has_note: Bool) {
  note = Note.of(if has_note { "Note {@lines.size}" } else { "" }) else never
  replies(@client(neighbor), @id, reply.choice, note)
  if neighbor is :cy {
    @is_refusing.1 = reply is :refuse
  } else {
    @is_refusing.0 = reply is :refuse
  }

  @lines.push("{neighbor.who} {reply.deed}")
  if has_note { @lines.push(note) }
  @has_unseen_answer = true
}

fn Sitting.press(self) {
  @tab.click(if @is_issuing { "Issue" } else { "Decline" })
}

fn Sitting.may_go_through(self) -> Bool {
  lacks_consent = @is_issuing and @is_refusing != (false, false)
  not @has_unseen_answer and not lacks_consent
}

// Checks what a press has led to, and returns whether it went through.
fn Sitting.check_press(edit self) -> Bool {
  goes_through = @may_go_through()
  expect (status_of(@court.ann, @id) is not :open(_)) == goes_through
  if not goes_through {
    expect was_stopped(@tab) and answers_in_dialog(@tab) == @lines
    expect @tab.value(css("dialog textarea")) == "As I typed it"
  }

  @has_unseen_answer = false
  goes_through
}

test "a press goes through just if the manager has been shown every answer" (
  is_issuing: Bool,
  steps: Steps,
) {
  set_time_limit(5m)
  play(() => {
    court = alder_court()
    (id, other_id) = (asks(court.ann, :below_and_beside), asks(court.ann, :below_and_beside))
    for neighbor in [court.bo, court.cy] { replies(neighbor, id, :agree, "Said earlier") }
    tab = screen_of(court.meg, id)
    tab.click(if is_issuing { "Issue the permission" } else { "Decline the request" })
    tab.type(css("dialog textarea"), "As I typed it")

    var sitting = Sitting { court, id, tab, is_issuing }
    closing: List<Step> = [:press, :press]
    for step in steps + closing {
      match step {
        :answer(neighbor, reply, has_note) => sitting.answer(neighbor, reply, has_note)
        :answer_another_request(neighbor) => replies(sitting.client(neighbor), other_id, :refuse)
        :write(neighbor) => sitting.client(neighbor).send(Server.conversation.write(id, "Hello"))
        :pause => wait(30s)
        :press => {
          sitting.press()
          if sitting.check_press() { return }
        }
        :press_overtaken_by(neighbor, reply) => {
          // The page may stop such a press without sending it, and then nothing can overtake it.
          if not sitting.may_go_through() { continue }
          tab.set_network(:late_request(5s))
          sitting.press()
          sitting.answer(neighbor, reply, has_note: true)
          wait(30s)
          tab.set_network(:ok)
          expect not sitting.check_press()
        }
      }
    }
  })
}
