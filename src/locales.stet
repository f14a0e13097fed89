// How each language writes numbers and dates, and which plural form it gives a count.
import time

pub type Form = zero | one | two | few | many | other

// The plural rules are Unicode CLDR's, without the form that French, Spanish and Portuguese have
// for whole millions.
pub table Plurals | forms: [Form] {
  invariable      | [:other]
  one_alone       | [:one, :other]
  up_to_one       | [:one, :other]
  under_two       | [:one, :other]
  east_slavic     | [:one, :few, :many, :other]
  arabic          | [:zero, :one, :two, :few, :many, :other]
}

// French has an ordinary space between thousands, since a no-break one isn't in the SMS alphabet.
pub table Locale | plurals: Plurals | thousands: Str | point: Str | date_mark: Str {
  am             | :up_to_one       | ","            | "."        | "/"
  ar             | :arabic          | ","            | "."        | "/"
  en             | :one_alone       | ","            | "."        | "/"
  es             | :one_alone       | "."            | ","        | "/"
  fr             | :under_two       | " "            | ","        | "/"
  ha             | :one_alone       | ","            | "."        | "/"
  id             | :invariable      | "."            | ","        | "/"
  pt             | :under_two       | "."            | ","        | "/"
  ru             | :east_slavic     | " "            | ","        | "."
  sw             | :one_alone       | ","            | "."        | "/"
  uk             | :east_slavic     | " "            | ","        | "."
  vi             | :invariable      | "."            | ","        | "/"
}

pub fn Plurals.form_of(self, hundredths: Int) -> Form {
  // A template has to give each of its language's forms, so there's always a wording to use.
  claim @forms.has(result)

  size = hundredths.abs()
  is_whole = size % 100 == 0
  match self {
    :invariable => :other
    :one_alone => if size == 100 { :one } else { :other }
    :up_to_one => if size <= 100 { :one } else { :other }
    :under_two => if size < 200 { :one } else { :other }
    :east_slavic => if is_whole {
      east_slavic_form(size / 100 % 100, size / 100 % 10)
    } else {
      :other
    }
    :arabic => if is_whole { arabic_form(size / 100, size / 100 % 100) } else { :other }
  }
}

table east_slavic_form(last_two_digits: Int, last_digit: Int) -> Form {
  11..=14 | _     => :many
  _       | 1     => :one
  _       | 2..=4 => :few
  _       | _     => :many
}

table arabic_form(count: Int, last_two_digits: Int) -> Form {
  0 | _       => :zero
  1 | _       => :one
  2 | _       => :two
  _ | 3..=10  => :few
  _ | 11..=99 => :many
  _ | _       => :other
}

// Writes every digit, and no zeros at the end of a fraction.
pub fn Locale.number_text(self, hundredths: Int) -> Text {
  size = hundredths.abs()
  sign = if hundredths < 0 { "-" } else { "" }
  whole = (size / 100).with_commas().replace(",", @thousands)
  if size % 100 == 0 { return "{sign}{whole}" }
  "{sign}{whole}{@point}{(size % 100).zero_pad(2).trim_suffix("0")}"
}

pub fn Locale.date_text(self, date: time.Date) -> Text {
  [date.day.zero_pad(2), date.month.zero_pad(2), date.year.zero_pad(4)].join(@date_mark)
}
