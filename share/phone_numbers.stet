// Numbers are kept as they're typed, since every country writes them in its own way.
pub fn is_phone_number(text: Str) -> Bool {
  text.size <= 30
    and text.bytes.count(c => c.is_digit()) >= 5
    and text.bytes.all(c => c is '0'..='9' | ' ' | '+' | '-' | '(' | ')' | '.')
}

expect is_phone_number("+254 (0)712 345-678")
expect not is_phone_number(each("", "12 34", "ask 0712345678"))

// A 0 in brackets after a country's code is only for calls within that country.
pub fn dial_link(number: Str) -> Href {
  has_plus = number.bytes.first_where(c => c.is_digit() or c == '+') == '+'
  is_international = has_plus or number.trim().starts_with("00")
  dialed = if is_international { number.replace("(0)", "") } else { Text(number) }
  digits = dialed.bytes.filter(c => c.is_digit()).utf8_lossy()
  if has_plus { "tel:+{digits}" } else { "tel:{digits}" }
}
