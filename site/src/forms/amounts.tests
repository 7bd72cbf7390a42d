import random
import test_tabs { BrowserTab }
import ../rules/equipment { Kind }
import ../testing/fixtures { bos }
import ../testing/old_backups { old_backup }
import ../testing/opening { open_in }
import ../testing/reading { problem, stored_book }
import ../testing/steps { send_payment }

// Tries a payment. If none is saved, the form is left open for the next try.
fn amount_saved(tab: BrowserTab, typed: Str) -> Euros? {
  count = stored_book(tab).payments.size
  if not tab.is_visible("Save payment") { tab.click("Record a payment") }
  send_payment(tab, typed)
  stored_book(tab).payments.get(count)?.amount
}

// Gives whether that changed the book.
fn save_figure(tab: BrowserTab, label: Str, typed: Str) -> Bool {
  before = stored_book(tab)
  tab.type(label, typed)
  tab.click("Save terms")
  stored_book(tab) != before
}

test "a payment is read as a bank writes it, in Dutch and in English" with test_tabs {
  set_time_limit(120s)
  tab = open_in(each("nl-NL", "en-US"), "/parties/{bos}", old_backup())
  for typed in ["1.250,00", "1,250.00", "1250,00", "1250.0", "1250"] {
    expect amount_saved(tab, typed) == 1250
  }

  expect amount_saved(tab, "12,5") == 12.50 and amount_saved(tab, "1.250.000") == 1_250_000
  for typed in ["1.250", "1,250", "1.25,00", "1.250.00", "1.250,005"] {
    expect amount_saved(tab, typed) is none and problem(tab) == how_to_write
  }
}

test "so are a loss price and a daily rent" with test_tabs {
  set_time_limit(120s)
  tab = open_in(each("nl-NL", "en-US"), "/settings", old_backup())
  expect save_figure(tab, "Loss price for a trolley", "1.250,00")
  expect save_figure(tab, "Daily rent for a trolley", "0,35")
  saved = stored_book(tab).terms.sets[1].kinds.trolleys
  expect saved.loss_price == 1250 and saved.daily_rent == 0.35
  expect not save_figure(tab, "Daily rent for a trolley", "0.125")
  expect problem(tab) == "Daily rent for a trolley: {how_to_write}"
}

// The zeros of Latin, Arabic, Devanagari and full-width digits.
const zeros = [0x30, 0x660, 0x966, 0xff10]

// An amount below `limit` euros, and one of the ways in which the owner's rule lets it be written.
fn drawn(seed: Int, limit: Int) -> (Euros, Text) {
  var rng = random.new(seed)
  whole = rng.below(limit) / [1, 1, 100, 10_000][rng.below(4)]
  (point, comma) = if rng.below(2) == 0 { (".", ",") } else { (",", ".") }
  places = rng.below(3)
  fraction = rng.below(10.pow(places))

  // A lone mark before three digits is refused, so it needs decimals after it.
  is_grouped = rng.below(3) > 0 and (places > 0 or whole >= 1_000_000)
  var latin = if is_grouped { whole.with_commas().replace(",", comma) } else { "{whole}" }
  if places > 0 { latin.add("{point}{fraction.zero_pad(places)}") }

  zero = zeros[rng.below(zeros.size)]
  var typed = ""
  for char in latin.chars {
    typed.push_char(if char.to_digit(10) is some(digit) { Char(zero + digit) } else { char })
  }

  (Euros.units(100 * whole + fraction * 10.pow(2 - places)), typed)
}

test "every field for an amount reads every way of writing one, in any language" with test_tabs {
  set_time_limit(120s)
  languages = ["nl-NL", "en-US", "fr", "de-CH", "ar-EG"]
  at = each(0..languages.size)
  tab = open_in(languages[at], "/parties/{bos}", old_backup())
  for seed in 100 * at..100 * at + 6 {
    (amount, typed) = drawn(seed, 1_000_000_000)
    expect amount_saved(tab, typed) == amount
  }

  tab.click("Settings")
  for kind in Kind.all {
    seed = 100 * at + 10 + 2 * Int(kind)
    (rent, price) = (drawn(seed, 1000), drawn(seed + 1, 1_000_000))
    tab.type("Daily rent for a {kind.one}", rent.1)
    expect save_figure(tab, "Loss price for a {kind.one}", price.1)
    saved = stored_book(tab).terms.sets[1].kinds.of(kind)
    expect saved.daily_rent == rent.0 and saved.loss_price == price.0
  }
}

test "the limits are as they were, however an amount is written" with test_tabs {
  set_time_limit(120s)
  tab = open_in("nl-NL", "/parties/{bos}", old_backup())
  expect amount_saved(tab, "1.000.000.000,01") is none
  expect problem(tab) == "A payment can't be over €1,000,000,000."
  expect amount_saved(tab, "1.000.000.000") == 1_000_000_000
  tab.click("Settings")
  for (label, most, limit) in [
    ("Daily rent for a shelf", "1.000", "1,000"),
    ("Loss price for a bucket", "1.000.000", "1,000,000"),
  ] {
    for wrong in ["{most},01", "-0,01"] {
      expect not save_figure(tab, label, wrong)
      expect problem(tab) == "{label}: Give an amount from 0 to {limit}."
    }

    expect save_figure(tab, label, "{most},00") and problem(tab) == ""
  }
}

test "an amount may still have a sign, another script's marks, or space round it" {
  for typed in [" +12.5\u{a0}", "١٢٫٥", "１２，５", "\u{200e}12,50", "012.5", "125e-1"] {
    expect read_amount(typed) == 12.5
  }

  expect read_amount("−1.250,00") == -1250
  for typed in [
    "",
    "-",
    "--1",
    "1 250",
    "€5",
    "5-",
    "١٫٢٥٠",
    "1.250e3",
    "1,25,000",
    "9".repeat(40),
  ] {
    expect read_amount(typed) is none
  }
}

// The owner's rule as a list of shapes, where # is any digit, each with its number of decimals.
fn shapes() -> Map<Text, Int> {
  var found = Map<Text, Int>()
  for (point, comma) in [(".", ","), (",", ".")] {
    for digits in 0..=9 {
      plain = "#".repeat(digits)
      grouped = "1".repeat(digits).to_int().map(it => it.with_commas().replace("1", "#")) else ""
      for whole in [plain, grouped.replace(",", comma)] {
        for places in 0..=2 {
          if digits + places > 0 { found["{whole}{point}{"#".repeat(places)}"] = places }
        }

        if digits > 0 and (whole == plain or digits > 6) { found[whole] = 0 }
      }
    }
  }

  found
}

test "any text of up to nine digits and marks is read just if it has one of the rule's shapes" {
  set_time_limit(120s)
  allowed = shapes()
  var texts: List<Text> = [""]
  for _ in 0..9 {
    texts = texts.flat_map(text => ["0", "7", ".", ","].map(next => "{text}{next}"))
    for text in texts {
      digits = text.replace(".", "").replace(",", "")
      places = allowed.get(text.replace("0", "#").replace("7", "#"))

      // Nobody sets apart thousands after a zero, so "0.777,00" is a slip of the finger.
      if places is some(count) and not (text[0] == '0' and text.size - digits.size > 1) {
        written = digits.to_int() else panic("a shape has a digit")
        expect read_amount(text) == Euros.units(written * 10.pow(2 - count))
      } else {
        expect read_amount(text) is none
      }
    }
  }
}
