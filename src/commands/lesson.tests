// The passages and keys that the commands' tests share, and a student's report in its parts.

pub const stormy = "It was a dark and stormy night.\n"
pub const passage = "“The cat,” I said, “sat on the MAT!”\r\n"

pub const story =
  "It is a truth universally acknowledged, that a single man in possession of a good fortune,\n"
    + "must be in want of a wife.\n"

pub const garbling = "a\u{1b}[2Jb\rc\u{7f}\r\nd\te\n"

// Four students' games of `stormy`.
pub const anns_keys = "tit was a bcgdark and cwlstormy dnight,!."
pub const bens_first_keys = "it iwas a lovdayrk and cr"
pub const bens_last_keys = "rgstormy night,."
pub const cys_keys = "tha\tt iwas ta \teayrk n\tnd \tiptaeornmsy \taight,!?."
pub const abes_keys = "it was a ghtsdar"

// Every word of a report is either in one of these, or is checked as it's taken apart.
pub data Report { marks: Text, totals: Text, verdict: Text, rebuilt: Rebuilt }

// The end of a report, which only depends on how far the game got.
pub data Rebuilt { ranks: Text, size: Text, text: Text }

pub fn Report.of(printed: Str) -> Report {
  body = printed.strip_prefix(legend) else panic("there's no legend in:\n{printed}")
  (marks, after_marks) = cut_at(body, "\n\n                  you  program\n")
  (totals, after_totals) = cut_at(after_marks, "\n\n")
  (verdict, after_verdict) =
    cut_at(after_totals, "\n\nThe program's ranks, in which capitals and accents count too:\n")
  (ranks, after_ranks) = cut_at(after_verdict, "\n\nThey pack into ")
  (size, text) = cut_at(after_ranks, ". Rebuilt from them alone, the text is:\n")
  Report { marks, totals, verdict, rebuilt: Rebuilt { ranks, size, text } }
}

const legend = """
  Below each letter are the guesses it took: + is ten or more, and ? is giving up.
  A surprise took over 3: Y surprised you, P the program, and B both.


  """

fn cut_at(text: Str, words: Str) -> (Str, Str) {
  (before, some(after)) = text.cut_text(words) else panic("there's no {words} in:\n{text}")
  (before, after)
}

// Each pair has the student's total, and then the program's.
pub fn totals(won: (Int, Int), first_time: (Int, Int), surprises: (Int, Int)) -> Text {
  rows = [("Letters won", won), ("Right first time", first_time), ("Surprises", surprises)]
  rows
    .map(((label, pair)) => label.pad_end(16) + "{pair.0}".pad_start(5) + "{pair.1}".pad_start(9))
    .join("\n")
}

const stormy_ranks = "7 3 1 1 1 1 1 3 1 2 2 3 1 5 2 4 1 1 2 1 2 3 23 12 1 20 4 1 1 1 3 2"

pub fn stormy_rebuilt(as_far_as: Str = stormy, size: Str = "13 bytes") -> Rebuilt {
  ranks = stormy_ranks.words().list()[..as_far_as.size].chunks(25).map(line => line.join(" "))
  Rebuilt { ranks: ranks.join("\n"), size, text: "{as_far_as.trim_suffix("\n")}\n" }
}
