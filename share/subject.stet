// What a resident asks for. A form shows the message that follows each `where`.
import ./geometry { Reach }

pub type Title = Text
  where not it.is_blank() and it.char_count() <= 80, "Enter a few words, up to 80 characters."

pub type Note = Text where it.char_count() <= 2_000, "Keep it to 2,000 characters."

pub type Topic = piano | hard_floor | grill | pet | renovation | other

pub data Subject { topic: Topic, title: Title, details: Note, reach: Reach }
