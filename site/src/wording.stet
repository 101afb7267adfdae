// How numbers are put into words on the page.
import ./number { Number }

// The whole number if it has at most `room` digits, and otherwise its two ends. Nothing is ever
// rounded.
pub fn brief(number: Number, room: Int = 16) -> Text {
  text = number.text()
  if text.size <= room { return text }
  end = (room - 1) / 2
  "{text[..end]}…{text[text.size - end..]}"
}

pub fn digits(count: Int) -> Text { count.with_noun("digit", "digits") }
pub fn gems(count: Int) -> Text { count.with_noun("gem", "gems") }
pub fn steps(count: Int) -> Text { count.with_noun("step", "steps") }
pub fn presses(count: Int) -> Text { count.with_noun("press", "presses") }
pub fn carries(count: Int) -> Text { count.with_noun("carry", "carries") }
