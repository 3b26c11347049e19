import random
import sim

fn address_for(phone: Str) -> Text? { link_for(phone).map(link => Text("{link}")) }

// Each is as it's written, and as it's dialed.
const numbers: [(Str, Str)] = [
  ("555-0100", "5550100"),
  ("(312) 555-0100", "3125550100"),
  ("312.555.0100", "3125550100"),
  ("1-312-555-0100", "13125550100"),
  ("020 7946 0958", "02079460958"),
  ("+44 (0)20 7946 0958", "+442079460958"),
  ("(+44) (0)12 3456 7890 123", "+441234567890123"),
  ("+\u{200e}65 6123 4567", "+6561234567"),
]

test "a link dials just the number, without a label or an extension" {
  (written, dialed) = numbers[each(0..numbers.size)]
  label = each("", "cell ", "Work: ")
  rest = each("", " ext. 12", "x12")
  expect address_for("{label}{written}{rest}") == "tel:{dialed}"
}

test "there's no link if anything else follows the number" {
  (written, label) = (numbers[each(0..numbers.size)].0, each("", "cell ", "Work: "))
  rest = each(" #123", "*9", ", 12", "; 12", " / 555-0199", " (after 5)")
  expect address_for("{label}{written}{rest}") is none
}

test "a (0) that's left out doesn't count as a digit" {
  expect address_for("+44 (0)20 794") is none
}

test "a link never dials a digit that follows some other mark" (mark: Char) {
  if Href.tel("1{mark}1") is not none { return }

  link = address_for("555-0100{mark}123")
  expect link is none or link == "tel:5550100"
}

test "there's no link where it isn't clear which digits are the number" {
  expect address_for(each("2nd line 312-555-0100", "Line 2: 555-0100", "030/1234567")) is none
}

// Each comes before a digit.
const gaps: [Str] = ["", "", "", " ", ".", "-", " (", ") ", "\u{a0}", "\u{2013}"]
const labels: [Str] = ["", " ", "cell ", "Fax: ", "Mom + Dad ", "C++: ", "Büro (", "ext "]
const extensions: [Str] = ["", "", " ", "x1", " x 12", " ext 5550199", " Ext. 12 ", "-X12"]

// Words and marks that are no part of a number, and don't mark an extension.
const strays: [Str] = [
  "am",
  "CARS",
  "/",
  ",",
  "#",
  "*",
  "+",
  ":",
  "x.",
  "ext-",
  "x1x",
  "٣",
  "\u{202c}",
]

fn pick(edit dice: random.Rng, choices: [Str]) -> Text { choices[dice.below(choices.size)] }

test "a phone is a link exactly when it's one whole number, and dials that" (seed: sim.Seed) {
  var dice = random.new(seed)
  for count in 1..=20 {
    for plus in ["", "+"] {
      var digits = "", written = ""
      for _ in 0..count {
        digit = pick(edit dice, ["0", "1", "2", "5", "9"])
        digits.add(digit)
        written.add("{pick(edit dice, gaps)}{digit}")
      }

      if written.contains("(0)") { continue }  // `numbers` has one of those.
      is_whole = if plus == "+" {
        8 <= count <= 15
      } else {
        count is 7 | 10 or (count == 11 and digits[0] is '0' | '1')
      }

      (label, extension) = (pick(edit dice, labels), pick(edit dice, extensions))
      expected: Text? = if is_whole { "tel:{plus}{digits}" } else { none }
      expect address_for("{label}{plus}{written}{extension}") == expected

      // With something else among or after its digits, it's no longer plain which are the number.
      spoiled = "{written}{pick(edit dice, strays)}{pick(edit dice, ["", "5", "0199"])}"
      expect address_for("{label}{plus}{spoiled}{extension}") is none
      expect address_for("{pick(edit dice, ["Line 2 is ", "２ ", "٣ "])}{plus}{written}") is none
    }
  }
}
