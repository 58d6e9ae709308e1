// The plant counts in whole numbers, so that its books balance exactly and every run repeats.
// Temperatures are in millionths of a degree Celsius, and volumes are in milliliters. This module
// converts them for people.

pub const degree = 1_000_000
pub const liter = 1_000

type Tenths = Decimal(1)
type Hundredths = Decimal(2)
type Thousandths = Decimal(3)

// Reads degrees with at most one decimal place, such as "-37.5".
pub fn parse_celsius(text: Str) -> Int? { (try Tenths.read(text)).units.checked_mul(degree / 10) }

// Rounds down, so that water never looks further from freezing than it is.
pub fn celsius(temperature: Int) -> Text {
  Hundredths.units(temperature.floor_div(degree / 100)).text()
}

// Shows milliliters as liters, watts as kilowatts and so on, exactly.
pub fn thousands(amount: Int) -> Text { Thousandths.units(amount).text() }

expect thousands(12_005) == "12.005"
expect parse_celsius("-37.5") == -37_500_000
expect parse_celsius("8") == 8 * degree
expect parse_celsius("8.25") is none
expect parse_celsius("900000000000000000") is none
expect celsius(7_999_999) == "7.99"
expect celsius(-500_000) == "-0.50"
