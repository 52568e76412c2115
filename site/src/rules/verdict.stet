// What's said of the fufu once it has been cut open.

pub data Verdict { title: Text, remark: Text }

pub table verdict_on(smoothness: Int) -> Verdict {
  100     => Verdict { title: "Smooth as silk", remark: "Ayekoo! You can turn for me any day." }
  85..=99 => Verdict { title: "Fit for guests", remark: "Only I would notice those." }
  60..=84 => Verdict { title: "Fit for family", remark: "They'll eat it, and they'll tease you." }
  30..=59 => Verdict { title: "A bit of a chew", remark: "Keep the rhythm, and I can hit much harder." }
  else    => Verdict { title: "Mostly lumps", remark: "I can only crush what you bring to the middle." }
}

expect [100, 99, 85, 84, 60, 59, 30, 29].map(smoothness => verdict_on(smoothness).title) == [
  "Smooth as silk", "Fit for guests", "Fit for guests", "Fit for family", "Fit for family",
  "A bit of a chew", "A bit of a chew", "Mostly lumps",
]
