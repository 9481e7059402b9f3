// What both the server and the page know about a contest.
import time

pub const throwing_time = 1h
pub const max_bowls = 10

// A form shows the message that follows each `where`.
pub type Title = Text
  where not it.is_blank() and it.char_count() <= 80, "Enter a name of up to 80 characters."

pub type Brief = Text where it.char_count() <= 500, "Keep the brief to 500 characters."

// What a manager announces. The brief says what to throw, and from how much clay.
pub data Details { title: Title, day: time.Date, brief: Brief = "" }

pub table Stage | label: Str {
  planned       | "Open for entries"
  throwing      | "Throwing"
  measuring     | "Measuring"
  closed        | "Closed"
}
