// The rows that the server saves. A form shows the message that follows each `where`.
import ../share/topics { Topic }

// ## Tips

pub type Title = Text
  where not it.is_blank() and it.char_count() <= 120, "Sum up the tip in up to 120 characters."

pub type Details = Text where it.char_count() <= 2_000, "Keep this to 2,000 characters."

pub type Airline = Text
  where not it.is_blank() and it.char_count() <= 40, "Name the airline in up to 40 characters."

pub type Airport = Text
  where it.size == 3 and it.bytes.all(letter => letter is 'A'..='Z' | 'a'..='z'),
    "Use the airport's three letters, such as LHR."

// What a tip says, which is the part that its author writes.
pub data Wording {
  title: Title,
  details: Details,
  topic: Topic,
  airline: Airline?,
  airport: Airport?,
}

pub data Tip { author_id: Text, wording: Wording, posted_at: Moment }
