// A customer's phone number, which is a link if it's plain what to dial. README.md has the rule.
import unicode

pub view PhoneLink(phone: Str) {
  if link_for(phone) is some(link) { <a class="phone" href={link}>{phone}</a> } else { {phone} }
}

// A link that might ring a stranger is worse than none. So between any label and any extension,
// there has to be one whole number and nothing else.
fn link_for(phone: Str) -> Href? {
  (label, rest) = unicode.split_prefix_where(phone, char => not unicode.is_digit(char))
  (number, extension) = unicode.split_prefix_where(rest, char => char.is_digit() or is_gap(char))
  if not (extension.is_empty() or is_extension(extension)) { return none }

  // A number that has lost its plus may be a stranger's, so no unseen mark may hide that.
  (front, _) =
    unicode.split_suffix_where(label, char => is_gap(char) or unicode.is_default_ignorable(char))
  has_plus = front.ends_with("+")
  link = try Href.tel(if has_plus { "+{number}" } else { "{number}" })

  // These are counted in the link, which leaves out a "(0)" after a country code.
  digits = Text("{link}").bytes.filter(byte => byte.is_digit())
  is_whole = if has_plus {
    8 <= digits.size <= 15
  } else {
    digits.size is 7 | 10 or (digits.size == 11 and digits[0] is '0' | '1')
  }

  if is_whole { link } else { none }
}

// A space, a dot, a dash or a parenthesis. A pasted number may have typeset spaces and dashes.
fn is_gap(char: Char) -> Bool {
  char is ' ' | '\u{a0}' | '\u{2009}' | '\u{202f}' | '.' | '-' | '\u{2010}'..='\u{2013}' | '(' | ')'
}

fn is_extension(text: Str) -> Bool {
  ["x", "ext", "ext."].any(mark => {
    text.lower_ascii().strip_prefix(mark) is some(rest)
      and not rest.is_blank()
      and unicode.trim(rest).bytes.all(byte => byte.is_digit())
  })
}

expect link_for("cell (312) 555-0100 ext. 12") == Href.tel("3125550100")
