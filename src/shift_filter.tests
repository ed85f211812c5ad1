import server/scenarios { TestClient }
import ./helpers {
  Listed, claim_of, read_pages, search_paths, technician, with_bounds, with_two_flares,
}

with scenarios

// ## Texts that a field can't have

test "a filter that looks for an impossible verdict or VIN is refused" {
  with_two_flares(ann => {
    for path in search_paths {
      for filter in [
        "verdict = 'tie-up'",
        "from_gear = 1 and verdict != 'Normal'",
        "verdict in ('flare', 'x')",
      ] {
        refused = ann.get("{path}?filter={filter.percent_encode()}")
        expect refused.status() == 400
        expect Verdict.all.all(verdict => refused.text_at("error").contains(verdict.name))
      }

      expect ann.get("{path}?filter=vin%3D'1hgcm82633a004352'").status() == 400
      for filter in ["verdict = 'tie_up'", "vin contains '4352'", "vin = '1HGCM82633AO04352'"] {
        expect ann.get("{path}?filter={filter.percent_encode()}").status() == 200
      }
    }
  })
}

type TextField = verdict | vin

table Spelling | value: Str           | fits: TextField? {
  flare        | "flare"              | :verdict
  tie_up       | "tie_up"             | :verdict
  harsh        | "harsh"              | :verdict
  normal       | "normal"             | :verdict
  hyphen       | "tie-up"             | none
  capital      | "Normal"             | none
  padded       | "flare "             | none
  empty        | ""                   | none
  vin          | "1HGCM82633A004352"  | :vin
  vin_with_o   | "1HGCM82633AO04352"  | :vin
  small_vin    | "1hgcm82633a004352"  | none
  short_vin    | "1HGCM82633A00435"   | none
  long_vin     | "1HGCM82633A0043520" | none
  accented_vin | "1HGCM82633A0043É"   | none
}

// $field stands for the field, $text for the text that's tried, and $good for one that fits.
table Form         | pattern: Str                   | is_exact: Bool {
  equal            | "$field = $text"               | true
  mirrored         | "$text = $field"               | true
  quoted           | "`$field` = $text"             | true
  differs          | "$field != $text"              | true
  mirrored_differs | "$text != $field"              | true
  first_of         | "$field in ($text, $good)"     | true
  not_last_of      | "$field not in ($good, $text)" | true
  below            | "$field < $text"               | false
  at_least         | "$field >= $text"              | false
  contains         | "$field contains $text"        | false
  lacks            | "$field not contains $text"    | false
  starts_with      | "$field starts_with $text"     | false
  like             | "$field like $text"            | false
}

table Wrapper     | pattern: Str {
  negated         | "not ($)"
  first_of_both   | "($) and from_gear = 1"
  last_of_both    | "verdict = 'flare' and ($)"
  first_of_either | "($) or slip_ms > 0"
  needless        | "true or ($)"
}

type Wrappers = List<Wrapper> where it.size <= 4
data Lookup { is_vin: Bool, form: Form, spelling: Spelling, wrappers: Wrappers }

fn check_lookup(client: TestClient, lookup: Lookup) {
  (field, good) = if lookup.is_vin {
    (TextField.vin, Spelling.vin)
  } else {
    (TextField.verdict, Spelling.harsh)
  }

  var filter = lookup.form.pattern
    .replace("$field", field.name)
    .replace("$text", "'{lookup.spelling.value}'")
    .replace("$good", "'{good.value}'")
  for wrapper in lookup.wrappers { filter = wrapper.pattern.replace("$", filter) }

  status = if lookup.form.is_exact and lookup.spelling.fits != field { 400 } else { 200 }
  for path in search_paths {
    expect client.get("{path}?filter={filter.percent_encode()}").status() == status
  }
}

test "a filter is refused exactly if it looks, anywhere, for a text that its field can't have" (
  lookups: [Lookup; 30],
) {
  set_time_limit(5m)
  with_bounds(() => {
    ann = technician("ann")
    for lookup in lookups { check_lookup(ann, lookup) }
  })
}

// ## Times and days

test "a filter that takes engaged_at for a whole day is refused, and points to date" {
  with_two_flares(ann => {
    for filter in [
      "engaged_at >= 2027-01-04 and engaged_at <= 2027-01-05",
      "engaged_at = 2027-01-05",
      "engaged_at != 2027-01-05",
      "engaged_at in (2027-01-05)",
      "not (engaged_at > 2027-01-04)",
      "2027-01-05 >= engaged_at",
    ] {
      searches = search_paths.map(path => ann.get("{path}?filter={filter.percent_encode()}"))
      for refused in searches + [ann.post("/claims", claim_of(filter))] {
        expect refused.status() == 400 and refused.text_at("error").contains("date")
      }
    }

    expect ann.get("/claims").int_at("items.size") == 0
  })
}

test "engaged_at may be before a day or from one on, and be compared with a time in any way" {
  cases: [(Str, Str)] = [
    ("engaged_at < 2027-01-05", "2027-01-04"),
    ("2027-01-05 > engaged_at", "2027-01-04"),
    ("engaged_at >= 2027-01-05", "2027-01-05"),
    ("engaged_at <= 2027-01-05T00:00:00Z", "2027-01-04"),
    ("engaged_at <= 2027-01-05T23:59:59Z", "2027-01-04 2027-01-05"),
  ]

  with_two_flares(ann => {
    for (filter, dates) in cases {
      found = read_pages<Listed>(ann, "/shifts", "sort=date&filter={filter.percent_encode()}")
      expect found.map(row => row.date).join(" ") == dates
    }

    filed = ann.post("/claims", claim_of("date >= 2027-01-04 and date <= 2027-01-05"))
    expect filed.int_at("counts.flare") == 2
  })
}

// Each way to compare $field with a day. The `date` field is a day too.
fn day_comparisons() -> List<Text> {
  var patterns: List<Text> = [
    "$field in (2027-01-05)",
    "$field in (2027-01-01T09:00:00Z, 2027-01-05)",
    "$field not in (2027-01-05, 2027-01-01T09:00:00Z)",
  ]

  for symbol in ["=", "!=", "<", "<=", ">", ">="] {
    for day in ["2027-01-05", "date"] {
      patterns += ["$field {symbol} {day}", "{day} {symbol} `$field`"]
    }
  }

  patterns
}

// A day stands for its first moment, so only "before it" and "from it on" mean what they seem to.
test "engaged_at and a day give what date would, or else are refused, anywhere in a filter" (
  wrappers: Wrappers,
) {
  set_time_limit(5m)
  with_two_flares(ann => {
    for pattern in day_comparisons() {
      var filter = copy pattern
      for wrapper in wrappers { filter = wrapper.pattern.replace("$", filter) }
      for path in search_paths {
        [by_time, by_date] = ["engaged_at", "date"].map(field => {
          ann.get("{path}?filter={filter.replace("$field", field).percent_encode()}")
        }) else panic("there are two")

        expect by_date.status() == 200
        if ["$field < ", "$field >= ", " > `", " <= `"].any(part => pattern.contains(part)) {
          expect by_time.status() == 200 and by_time.body == by_date.body
        } else {
          expect by_time.status() == 400 and by_time.text_at("error").contains("date")
        }
      }
    }
  })
}
