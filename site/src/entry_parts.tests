fn address_for(phone: Str) -> Text? { link_for(phone).map(link => Text("{link}")) }

// Each is as it's written, and as it's dialed.
const numbers: [(Str, Str)] = [
  ("555-0100", "5550100"),
  ("(312) 555-0100", "3125550100"),
  ("312.555.0100", "3125550100"),
  ("1-312-555-0100", "13125550100"),
  ("020 7946 0958", "02079460958"),
  ("+44 (0)20 7946 0958", "+442079460958"),
]

test "a link dials just the number, without a label or an extension" {
  (written, dialed) = numbers[each(0..numbers.size)]
  label = each("", "cell ", "Work: ")
  rest = each("", " ext. 12", "x12")
  expect address_for("{label}{written}{rest}") == "tel:{dialed}"
}

test "there's no link if anything else follows the number" {
  (written, label) = (numbers[each(0..numbers.size)].0, each("", "cell ", "Work: "))
  rest = each(" #123", "*9", ", 12", "; 12", " / 555-0199", " (after 5)")
  expect address_for("{label}{written}{rest}") is none
}

test "a link never dials a digit that follows some other mark" (mark: Char) {
  if Href.tel("1{mark}1") is not none { return }

  link = address_for("555-0100{mark}123")
  expect link is none or link == "tel:5550100"
}

test "there's no link where it isn't clear which digits are the number" {
  expect address_for(each("2nd line 312-555-0100", "Line 2: 555-0100", "030/1234567")) is none
}
