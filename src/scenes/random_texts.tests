// Makes up stages and texts, for the tests that try many.
import random
import /src/model { Stages }

pub type Few = Int where 0 <= it <= 9

const marks: List<Text> = ["#", "# ", "§", "==", "=#", "Part ", "  ", "日", ""]
const titles: List<Text> = ["", "Tax", "税 due"]

const vocabulary: List<Text> = [
  "a",
  "to",
  "12.50",
  "overpayments",
  "cafe\u{301}",
  "日本語",
  "２７",
  "🙂",
  "#",
  "==",
]

const spacing: List<Text> = [" ", " ", " ", "", "   ", "\t", "             "]
const oddities: List<List<u8>> = [[0xe9], [0x1b], ['\r'], [0x0c], [0x0c], ['\r', 0x0c]]

pub const line_starts: List<Text> = [
  "",
  "",
  "",
  "",
  "",
  " ",
  "\t",
  "\u{feff}",
  "\u{c}",
  "\u{c}\u{feff}",
  "\r\u{c}",
]

pub const line_ends: List<Text> = [
  "\n",
  "\n",
  "\n",
  "\r\n",
  "\n\n",
  "\n \n\n\n\n",
  "\r\u{c}\n",
  "\r\r\u{c}\n",
]

pub fn pick<T: Copy>(edit rng: random.Rng, choices: [T]) -> T { choices[rng.below(choices.size)] }

pub fn random_stages(edit rng: random.Rng) -> Stages {
  var stages = Stages {
    width: 20 + rng.below(12),
    rows: 1 + rng.below(8),
    columns: 1 + rng.below(4),
    gap: 1 + rng.below(5),
    tab_stop: 1 + rng.below(16),
    mark: pick(edit rng, marks),
    wraps: rng.below(2) == 0,
    numbers: rng.below(2) == 0,
    title: if rng.below(2) == 0 { pick(edit rng, titles) } else { none },
  }

  if rng.below(5) == 0 {
    stages = Stages { ..stages, mark: "#", is_mark_given: false }
  }

  while stages.room() < 2 { stages.width += 1 }
  stages
}

pub fn random_text(edit rng: random.Rng, mark: Str) -> List<u8> {
  var text = List<u8>()
  for _ in 0..rng.below(30) {
    text.extend(pick(edit rng, line_starts))
    if rng.below(4) == 0 { text.extend(mark) }
    for _ in 0..rng.below(5) {
      text.extend(pick(edit rng, vocabulary) + pick(edit rng, spacing))
      if rng.below(30) == 0 { text.extend(pick(edit rng, oddities)) }
    }

    text.extend(pick(edit rng, line_ends))
  }

  text
}

const indents: List<Text> = ["", "", "", "", " ", "  ", "  ", "\t", "               "]
const labels: List<Text> = ["- ", "• ", "7. ", "(12)    ", "b)\t", "1234. ", "*", "(a. "]
const prose_ends: List<Text> = ["\n", "\n", "\n", "  \n", "\t\n", "\r\n"]

// Unlike `random_text`, this is mostly lines that can be joined.
pub fn random_prose(edit rng: random.Rng, mark: Str) -> List<u8> {
  var text = List<u8>(), indent = ""
  for _ in 0..rng.below(40) {
    if rng.below(4) == 0 { indent = pick(edit rng, indents) }
    if rng.below(10) == 0 { text.extend(pick(edit rng, line_starts) + mark) }
    text.extend(indent)
    if rng.below(6) == 0 { text.extend(pick(edit rng, labels)) }
    for _ in 0..rng.below(6) {
      text.extend(pick(edit rng, vocabulary))
      text.extend(if rng.below(8) == 0 { pick(edit rng, spacing + ["  ", "|"]) } else { " " })
      if rng.below(50) == 0 { text.extend(pick(edit rng, oddities)) }
    }

    text.extend(pick(edit rng, if rng.below(10) == 0 { line_ends } else { prose_ends }))
  }

  text
}

// None of these ends a text whose mark is END.
const near_marks: List<Text> = [
  "END\u{c}",
  "END\r\u{c}",
  "END\r\r\n",
  "ENDS\n",
  "END \n",
  " END\n",
  "\u{feff}END\n",
]

const page_ends: List<Text> = ["", "\u{c}", "\r\u{c}", "to\u{c}", "to\r\u{c}"]

// Its last line ends with an LF or a form feed.
pub fn random_print_file(edit rng: random.Rng, mark: Str) -> List<u8> {
  var text = random_text(edit rng, mark)
  for _ in 0..rng.below(3) {
    text.extend(pick(edit rng, page_ends) + pick(edit rng, near_marks))
  }

  text.extend(pick(edit rng, page_ends))
  text
}
