// How topics, directions and answers are worded and pictured.
import icons
import locale
import ../../share/geometry { Reach, Side }
import ../../share/subject { Topic }
import ../../src/diagrams { Mark }
import ../../src/floor_plan { Label }
import ../../src/polls { Status }

// `tone` is one of the look's classes for color.
pub data Wording { text: Text, icon: icons.Drawing, tone: Literal = "neutral" }

pub table topic(kind: Topic) -> Wording {
  :piano      => Wording { text: "Piano or music", icon: icons.piano }
  :hard_floor => Wording { text: "Hard floor", icon: icons.footprints }
  :grill      => Wording { text: "Balcony grill", icon: icons.flame }
  :pet        => Wording { text: "Pet", icon: icons.paw_print }
  :renovation => Wording { text: "Renovation", icon: icons.hammer }
  :other      => Wording { text: "Something else", icon: icons.message_circle }
}

pub table side(direction: Side) -> Wording {
  :below  => Wording { text: "Below", icon: icons.arrow_down }
  :above  => Wording { text: "Above", icon: icons.arrow_up }
  :beside => Wording { text: "Beside", icon: icons.move_horizontal }
}

pub fn all_around() -> Wording { Wording { text: "All around", icon: icons.move } }

// What a house rule says about who is asked.
pub fn requirement(required: Reach) -> Text {
  if required.is_empty() { return "The resident picks who is asked." }
  "Those {required.in_words()} have to be asked."
}

// Returns none for an apartment that has nothing to do with the request.
pub fn mark(shown: Mark) -> Wording? {
  match shown {
    :bystander => none
    :asking => Wording { text: "Asking", icon: icons.hand, tone: "mine" }
    :vacant => Wording { text: "Vacant", icon: icons.minus, tone: "vacant" }
    :awaited => Wording { text: "To answer", icon: icons.ellipsis }
    :silent => Wording { text: "No answer", icon: icons.minus }
    :answered(:agree) => Wording { text: "Agreed", icon: icons.check, tone: "success" }
    :answered(:refuse) => Wording { text: "Refused", icon: icons.x, tone: "danger" }
    :answered(:trial(until)) => Wording {
      text: "Trial to {locale.date(until)}",
      icon: icons.hourglass,
      tone: "warning",
    }
    :trial_passed(_) => Wording { text: "Trial date passed", icon: icons.ellipsis }
  }
}

pub fn status(shown: Status) -> Wording {
  match shown {
    :open(:waiting) => Wording { text: "Waiting for neighbors", icon: icons.clock }
    :open(:refused) => Wording { text: "Refused for now", icon: icons.circle_x, tone: "danger" }
    :open(:agreed(_)) => Wording { text: "Ready to issue", icon: icons.stamp, tone: "primary" }
    :permitted(none) => Wording { text: "Permitted", icon: icons.badge_check, tone: "success" }
    :permitted(some(last_day)) => Wording {
      text: "Permitted until {locale.date(last_day)}",
      icon: icons.hourglass,
      tone: "success",
    }
    :expired(last_day) => Wording {
      text: "Ended on {locale.date(last_day)}",
      icon: icons.calendar_x,
    }
    :declined => Wording { text: "Declined", icon: icons.ban }
    :withdrawn => Wording { text: "Withdrawn", icon: icons.undo_2 }
    :revoked => Wording { text: "Revoked", icon: icons.ban, tone: "danger" }
    :lapsed => Wording { text: "Lapsed", icon: icons.door_open }
  }
}

// As in "1B, 2A, and Loft".
pub fn labels(apartments: [Label]) -> Text { locale.list(apartments.map(label => Text(label))) }
