import ./helpers { readings }

fn study(texts: [Str]) -> Study { of(readings(texts)) }

test "a card moves on as its readings come in, and can move back" {
  texts: [Str] = ["AGED 38", "AGED 33", "AGED 38", "AGED 33"]
  expect List.filled_by(5, count => study(texts[..count]).stage)
    == [:unread, :read_once, :disputed, :agreed, :disputed]
}

test "people who all find a stone illegible haven't agreed it" {
  expect study(["…", "…", "…"]).stage == :disputed
  expect study(["ANN ?", "ANN ?", "ANN ?"]).stage == :disputed
}

test "the share that's agreed is rounded down" {
  expect study([]).agreed_percent() == 0
  expect study(["ANN"]).agreed_percent() == 0
  expect study(["ANN", "AN?"]).agreed_percent() == 66
}

test "dates that don't add up are flagged, and stay as they're carved" {
  found = study(["1801-1860 aged 39", "1801-1860 aged 39", "1801-1860 aged 59"])
  expect found.stage == :agreed
  expect transcript.bracketed(found.spots) == "1801 1860 AGED 39"
  expect found.flags.map(flag => flag.reader) == [none]
}

test "adding up doesn't settle a dispute" {
  found = study(["1801-1860 aged 59", "1801-1860 aged 39"])
  expect transcript.bracketed(found.spots) == "1801 1860 AGED [5/3]9"
  expect found.findings.map(finding => finding.outcome) == [:unchecked]
  expect found.flags.map(flag => flag.reader) == ["Ben"]
}

test "a first reading's dates are checked at once" {
  expect study(["1801-1860 aged 39"]).flags.map(flag => flag.reader) == ["Ada"]
}

test "a slip that has been outvoted is no longer flagged" {
  expect study(["1801-1860 aged 39", "1801-1860 aged 59", "1801-1860 aged 59"]).flags.is_empty()
}
