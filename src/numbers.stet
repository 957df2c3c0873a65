// Reads a whole number that may have thousands separators: a population, or a map's number.

// Commas have to be just where a report would put them, since any other may be a slip or a decimal
// point.
pub fn parse(text: Str) -> Int? {
  claim every number: Int {
    if number >= 0 and (text == "{number}" or text == number.with_commas()) { result == number }
  } by {
    removing_commas_filters(text.bytes)
    decimal_without_commas(number)
  }

  claim if text.has(',') and result is some(number) { number >= 0 and text == number.with_commas() }

  number = try text.replace(",", "").to_int()
  if text.has(',') and (number < 0 or text != number.with_commas()) { return none }
  number
}

proof fn removing_commas_filters(text: [u8]) {
  decreases text.size
  claim text.replace(",", "") == text.filter(byte => byte != ',')

  if text.find_bytes(",") is some(at) {
    removing_commas_filters(text[at + 1..])
    prove every byte in text[..at] { byte != ',' }
  } else {
    filter_all(text, byte => byte != ',')
  }
}
