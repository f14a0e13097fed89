import ./figures

fn forms(locale: Locale, counts: [Int]) -> Text {
  counts.map(count => locale.plurals.form_of(count * 100).name).join(" ")
}

test "whole numbers take the forms that CLDR gives them" {
  expect forms(:en, [0, 1, 2, 21, -1]) == "other one other other one"
  expect forms(:fr, [0, 1, 2]) == "one one other"
  expect forms(:am, [0, 1, 2]) == "one one other"
  expect forms(:id, [0, 1, 2]) == "other other other"
  expect forms(:ru, [0, 1, 2, 4, 5, 11, 14, 21, 22, 111, 1001])
    == "many one few few many many many one few many one"
  expect forms(:ar, [0, 1, 2, 3, 10, 11, 99, 100, 102, 103, 111])
    == "zero one two few few many many other other few many"
}

test "so do fractions" {
  expect Locale.en.plurals.form_of(150) is :other
  expect Locale.fr.plurals.form_of(150) is :one
  expect Locale.am.plurals.form_of(50) is :one and Locale.am.plurals.form_of(150) is :other
  expect Locale.ru.plurals.form_of(150) is :other
  expect Locale.ar.plurals.form_of(350) is :other
}

test "numbers and dates are written as the language writes them" {
  expect Locale.en.number_text(123_456_750) == "1,234,567.5"
  expect Locale.fr.number_text(120_005) == "1 200,05"
  expect Locale.pt.number_text(-120_000) == "-1.200"
  expect Locale.en.number_text(-5) == "-0.05"
  expect Locale.en.number_text(0) == "0"

  date = time.Date { year: 2027, month: 2, day: 3 }
  expect Locale.sw.date_text(date) == "03/02/2027"
  expect Locale.ru.date_text(date) == "03.02.2027"
}

test "a written number reads back as the same number" (locale: Locale, number: figures.Hundredths) {
  bare = locale.number_text(number).replace(locale.thousands, "").replace(locale.point, ".")
  expect figures.parse_number(bare) == number
}
