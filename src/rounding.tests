import ./entries

fn rounded_text(number: Str, precision: Precision) -> Text { round(number, precision).utf8_lossy() }

test rounded_text {
  "52000.125", 2        => "52000.13"
  "50000.004", 2        => "50000"
  "1.005", 2            => "1.01"
  "1.0049999", 2        => "1"
  "48000.5", 2          => "48000.5"
  "999.5", 0            => "1000"
  "2.5", 0              => "3"
  "0.4", 0              => "0"
  "0.5", 0              => "1"
  "1000", 0             => "1000"
  "1.25", 2             => "1.25"
  "1.095", 2            => "1.1"
  "19.995", 2           => "20"
  "0.0000000004", 9     => "0"
  "50000.0000000005", 9 => "50000.000000001"
}

test "a number of any length is rounded just once" {
  (nines, zeros) = ("9".repeat(1000), "0".repeat(1000))
  expect rounded_text("{nines}.995", 2) == "1{zeros}"
  expect rounded_text("{nines}.994{nines}", 2) == "{nines}.99"
  expect rounded_text("0.{nines}", 9) == "1"
}

// The digits at which rounding turns, carries or leaves a zero.
table Digit | value: Int {
  zero      | 0
  four      | 4
  five      | 5
  nine      | 9
}

fn text_of(units: Int, precision: Int) -> List<u8> {
  unit = Int(10).pow(precision)
  text = "{units / unit}.{(units % unit).zero_pad(precision)}0"
  copy (entries.shortest_number(text) else panic("that's a number"))
}

test "rounding agrees with arithmetic" (digits: [Digit; 15], precision: Precision) {
  var units = 0
  for digit in digits { units = 10 * units + digit.value }
  step = Int(10).pow(12 - precision)
  expect round(text_of(units, 12), precision) == text_of((units + step / 2) / step, precision)
}
