// The tests' own wording, which stays apart from the program's so that it can check that.

pub fn in_words(minutes: Int) -> Text {
  var parts = List<Text>()
  if minutes >= 60 {
    parts.push(if minutes < 120 { "an hour" } else { "{minutes / 60} hours" })
  }

  if minutes % 60 > 0 { parts.push((minutes % 60).with_noun("minute", "minutes")) }
  parts.join(" and ")
}

// `time` is in minutes after midnight.
pub fn time_of_day(time: Int) -> Text {
  "{(time / 60 + 11) % 12 + 1}:{(time % 60).zero_pad(2)} {if time < 720 { "AM" } else { "PM" }}"
}

pub const no_more_tins =
  "Once a bake has a place, you can't add tins to it. Make a new request for the extra ones."
