// Numbers are kept as they're typed, since every country writes them in its own way.
pub fn is_phone_number(text: Str) -> Bool {
  text.size <= 30
    and text.bytes.count(c => c.is_digit()) >= 5
    and text.bytes.all(c => c is '0'..='9' | ' ' | '+' | '-' | '(' | ')' | '.')
}

expect is_phone_number("+254 (0)712 345-678")
expect not is_phone_number(each("", "12 34", "ask 0712345678"))
