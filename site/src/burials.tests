// The date of a burial, and when it stands for the death.
import ./date_helpers { CarvedDate, Wording, findings, outcomes, sentence }
import ./dates { Finding, check }

test "a burial doesn't take the age away from the death before it" {
  expect outcomes("born 1801 died 3 May 1860 buried 6 May 1860 aged 40") == [:flagged]
  expect sentence("born 1801 died 3 May 1860 buried 6 May 1860 aged 59")
    == "Born 1801 and died 3 May 1860 fits “AGED 59”."
  expect findings("born 1801 died 28 April 1860 buried 31 April 1860 aged 59") == [
    Finding { outcome: :flagged, text: "There was no 31 April 1860." },
    Finding { outcome: :adds_up, text: "Born 1801 and died 28 April 1860 fits “AGED 59”." },
  ]
}

test "a burial on a date doesn't take the age away either" {
  for burial in ["buried on 6 May 1860", "interred on the 6th of May 1860"] {
    expect outcomes("born 1801 died 3 May 1860 {burial} aged 40") == [:flagged]
    expect sentence("born 1801 died 3 May 1860 {burial} aged 59")
      == "Born 1801 and died 3 May 1860 fits “AGED 59”."
  }
}

test "a burial still stands for a death that has no date" {
  expect outcomes("born 1801 buried 6 May 1860 aged 40") == [:flagged]
  expect outcomes("born 1801 died at sea, buried 6 May 1860 aged 40") == [:flagged]
  expect outcomes("John born 1801 died 1860 also Mary buried 1870 aged 65")
    == [:unchecked, :unchecked]
  expect outcomes("John 1801-1860 aged 59 Mary buried 1870 aged 65") == [:adds_up, :unchecked]
}

test "a burial after a death adds a flag if its day is impossible, and changes nothing else" (
  lives: List<(CarvedDate, CarvedDate, CarvedDate, u8, Wording)>,
  pick: u8,
) {
  label =
    ["buried", "interred", "at Leeds and was buried", "buried on", "interred on"][Int(pick) % 5]
  var carved = "", expected = List<Finding>()
  for (birth, death, burial, age, wording) in lives.first_items(3) {
    (born, died, buried) = (birth.wordings().1, death.wordings().1, burial.wordings().1)

    // A lone date with no label isn't known for a death, so there the burial stands for one.
    carved += wording.of(born, "{died} {label} {buried}", "aged {age}")
    expected += if wording == :lost_at_sea {
      findings("born {born} died {buried} aged {age}") + findings(died)
    } else {
      findings("born {born} died {died} aged {age}") + findings(buried)
    }
  }

  expect findings(carved).sorted_by(it => it.text) == expected.sorted_by(it => it.text)
}

test "ON after BURIED or INTERRED makes no difference, whatever is around it" (picks: List<u8>) {
  pieces = [
    "BURIED", "INTERRED", "BORN", "DIED", "B", "D", "ALSO", "AGED 40", "THE", "31 APR", "6 M?Y",
    "1801", "1860", "18?0", "HILL",
  ]
  plain = picks.map(pick => "{pieces[Int(pick) % pieces.size]}").join(" ")
  expect check(plain.replace("BURIED", "BURIED ON").replace("INTERRED", "INTERRED ON"))
    == check(plain)
}
