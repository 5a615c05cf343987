// How topics, directions and answers are worded and pictured.
import icons
import locale
import ../../share/geometry { Reach }
import ../../share/subject { Topic }
import ../../src/diagrams { Mark }

// `tone` is one of the look's classes for color.
pub data Wording { text: Text, icon: icons.Drawing, tone: Literal = "neutral" }

pub table topic(kind: Topic) -> Wording {
  :piano      => Wording { text: "Piano or music", icon: icons.piano }
  :hard_floor => Wording { text: "Hard floor", icon: icons.footprints }
  :grill      => Wording { text: "Balcony grill", icon: icons.flame }
  :pet        => Wording { text: "Pet", icon: icons.paw_print }
  :renovation => Wording { text: "Renovation", icon: icons.hammer }
  :other      => Wording { text: "Something else", icon: icons.message_circle }
}

pub table reach(direction: Reach) -> Wording {
  :below      => Wording { text: "Below", icon: icons.arrow_down }
  :above      => Wording { text: "Above", icon: icons.arrow_up }
  :beside     => Wording { text: "Beside", icon: icons.move_horizontal }
  :all_around => Wording { text: "All around", icon: icons.move }
}

// Returns none for an apartment that has nothing to do with the request.
pub fn mark(shown: Mark) -> Wording? {
  match shown {
    :bystander => none
    :asking => Wording { text: "Asking", icon: icons.hand, tone: "mine" }
    :vacant => Wording { text: "Vacant", icon: icons.minus, tone: "vacant" }
    :awaited => Wording { text: "To answer", icon: icons.ellipsis }
    :silent => Wording { text: "No answer", icon: icons.minus }
    :answered(:agree) => Wording { text: "Agreed", icon: icons.check, tone: "success" }
    :answered(:refuse) => Wording { text: "Refused", icon: icons.x, tone: "danger" }
    :answered(:trial(until)) => Wording {
      text: "Trial to {locale.date(until)}",
      icon: icons.hourglass,
      tone: "warning",
    }
    :trial_passed(_) => Wording { text: "Trial date passed", icon: icons.ellipsis }
  }
}
