// The invented stones that the board begins with, and some readings by invented visitors.
import ./board { Board, Card, Label }
import ./reading { Reader }

pub fn first_board() -> Board {
  var board = Board()
  for sample in samples {
    id = board.add(Label {
      plot: sample.plot,
      whereabouts: sample.whereabouts,
      shape: sample.shape,
      is_invented: true,
    })

    for (name, typed) in sample.readings {
      _ = board.submit(id, Reader { name }, typed) catch _ { panic("the samples keep the rules") }
    }
  }

  board
}

pub fn first_cards() -> List<Card> { first_board().cards() }

data Sample { plot: Text, whereabouts: Text, shape: board.Shape, readings: List<(Text, Text)> = [] }

const samples: List<Sample> = [
  Sample {
    plot: "A3",
    whereabouts: "Under the yew, by the lychgate",
    shape: :round,
    readings: [
      (
        "Maud",
        "In memory of\nEliza Thackray\nwife of Josiah\nborn 3 May 1791\ndied 9 Oct 1848\naged 57 years",
      ),
      (
        "Tomasz",
        "IN MEMORY OF\nELIZA THACKPAY\nWIFE OF JO??AH\nBORN 3 MAY 1791\nDIED 9 OCT 1843\nAGED 57 YEARS",
      ),
    ],
  },
  Sample { plot: "A7", whereabouts: "Against the north wall", shape: :shouldered },
  Sample {
    plot: "B2",
    whereabouts: "Left of the chapel door",
    shape: :pointed,
    readings: [
      (
        "Priya",
        "Sacred to\nAgnes Fell?wes\nschoolmistress\n1822 - 1889\naged 66\nShe hath done\nwhat she c...",
      ),
    ],
  },
  Sample {
    plot: "B5",
    whereabouts: "Beside the water butt",
    shape: :square,
    readings: [
      (
        "Maud",
        "Obadiah Crake\nblacksmith\nborn 12 Mar 1810\ndied 2 Feb 1871\naged 61 years\nHis fire is out",
      ),
      (
        "Idris",
        "OBADIAH CRAKE\nBLACKSMITH\nBORN 12 MAR. 1810\nDIED 2 FEB. 1871\nAGED 61 YEARS\nHIS FIRE IS OUT",
      ),
    ],
  },
  Sample {
    plot: "B9",
    whereabouts: "The small one among the roses",
    shape: :round,
    readings: [
      (
        "Priya",
        "Little Nell\nborn 20 Jan 1850\ndied 30 Mar 1851\naged 14 months\nNot lost but\ngone before",
      ),
      (
        "Tomasz",
        "Little Neil\nborn 20 Jan 1850\ndied 30 Mar 1851\naged 14 months\nnot lost but\ngone be...",
      ),
      (
        "Idris",
        "little nell\nborn 20 jan 1850\ndied 30 mar 1851\naged 14 months\nnot lost but\ngone before",
      ),
    ],
  },
  Sample {
    plot: "C1",
    whereabouts: "Leaning, at the top of the bank",
    shape: :shouldered,
    readings: [
      ("Idris", "Here lies\nTobias Wren\nof ...\ndied 4 June 1779\nin the 48th year\nof his age"),
      ("Maud", "Here lies\nTobias ?ren\nof ...\ndied 4 June 1779\nin the 4?th year\nof his age"),
      ("Priya", "Here lies\nTobias Wren\nof ...\ndied 4 June 1779\nin the 43th year\nof his age"),
    ],
  },
  Sample { plot: "C4", whereabouts: "Behind the holly", shape: :pointed },
  Sample {
    plot: "C8",
    whereabouts: "Second from the sundial",
    shape: :square,
    readings: [
      (
        "Tomasz",
        "Jabez Holloway\nbellringer\nborn 1768\ndied 30 Feb 1839\naged 70\nHe rang ... home",
      ),
    ],
  },
  Sample {
    plot: "D2",
    whereabouts: "Where the two paths meet",
    shape: :round,
    readings: [
      ("Priya", "Ann Pardoe\n1799 - 1862 aged 63\nalso her sister\nHester\n1803 - 1880 aged 76"),
      ("Idris", "Anne Pardoe\n1799-1862 aged 63\nalso her sister\nLester\n1803-1880 aged 76"),
    ],
  },
]

test "the board begins with cards at every stage" {
  expect first_board().cards().map(card => "{card.label.plot} {card.stage.name}") == [
    "A3 disputed", "A7 unread", "B2 read_once", "B5 agreed", "B9 agreed", "C1 disputed",
    "C4 unread", "C8 read_once", "D2 disputed",
  ]
}
