fn address_for(phone: Str) -> Text? { link_for(phone).map(link => Text("{link}")) }

// Each is as it's written, and as it's dialed.
const numbers: [(Str, Str)] = [
  ("555-0100", "5550100"),
  ("(312) 555-0100", "3125550100"),
  ("312.555.0100", "3125550100"),
  ("030/1234567", "0301234567"),
  ("+44 (0)20 7946 0958", "+442079460958"),
]

test "a link dials just the number, whatever is written beside it" {
  (written, dialed) = numbers[each(0..numbers.size)]
  label = each("", "cell ", "Work: ")
  rest = each("", " ext. 12", "x12", " #123", "*9", ", 12", "; 12", " / 555-0199", " (after 5)")
  expect address_for("{label}{written}{rest}") == "tel:{dialed}"
}

test "a link never dials a digit that follows some other mark" (mark: Char) {
  if Href.tel("1{mark}1") is not none { return }

  link = address_for("555-0100{mark}123")
  expect link is none or link == "tel:5550100"
}

test "there's no link where it isn't clear which digits are the number" {
  expect address_for(each("2nd line 312-555-0100", "Line 2: 555-0100")) is none
}
