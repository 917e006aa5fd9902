// The carvings on the invented stones, by their plots.
import ./carvings { Carving, Line }

pub fn carving_at(plot: Str) -> Carving? {
  match plot {
    "A3" => Carving {
      motif: :urn,
      color: "#b9b4a1",
      lines: [
        Line { text: "IN MEMORY OF", wear: "..", size: 20.0 },
        Line { text: "ELIZA THACKRAY", wear: "           _", size: 30.0 },
        Line { text: "WIFE OF JOSIAH", wear: "          ..", size: 21.0 },
        Line { text: "BORN 3 MAY 1791" },
        Line { text: "DIED 9 OCT 1848", wear: "              <" },
        Line { text: "AGED 57 YEARS", wear: "          ..." },
      ],
    }
    "A7" => Carving {
      motif: :anchor,
      color: "#a3aaa6",
      lines: [
        Line { text: "HERE LYES", wear: "     .", size: 21.0 },
        Line { text: "SAMUEL ORME", wear: "    _   >", size: 31.0 },
        Line { text: "MARINER", wear: "   .>", size: 21.0 },
        Line { text: "BORN 1702", wear: "        _" },
        Line { text: "DIED 14 JAN 1766", wear: "              <" },
        Line { text: "AGED 63", wear: ".." },
      ],
    }
    "B2" => Carving {
      motif: :cross,
      color: "#c2b092",
      lines: [
        Line { text: "SACRED TO", size: 20.0 },
        Line { text: "AGNES FELLOWES", wear: "          .", size: 30.0 },
        Line { text: "SCHOOLMISTRESS", wear: "     _  .", size: 19.0 },
        Line { text: "1822 – 1889", size: 24.0 },
        Line { text: "AGED 66", size: 22.0 },
        Line { text: "SHE HATH DONE", size: 18.0 },
        Line { text: "WHAT SHE COULD", wear: "          ....", size: 18.0 },
      ],
    }
    "B5" => Carving {
      motif: :hourglass,
      color: "#9fa5a8",
      lines: [
        Line { text: "OBADIAH CRAKE", size: 30.0 },
        Line { text: "BLACKSMITH", size: 21.0 },
        Line { text: "BORN 12 MAR 1810" },
        Line { text: "DIED 2 FEB 1871" },
        Line { text: "AGED 61 YEARS" },
        Line { text: "HIS FIRE IS OUT", wear: ".    .", size: 19.0 },
      ],
    }
    "B9" => Carving {
      motif: :rose,
      color: "#cfc9bb",
      lines: [
        Line { text: "LITTLE NELL", wear: "         >", size: 31.0 },
        Line { text: "BORN 20 JAN 1850" },
        Line { text: "DIED 30 MAR 1851" },
        Line { text: "AGED 14 MONTHS" },
        Line { text: "NOT LOST BUT", size: 19.0 },
        Line { text: "GONE BEFORE", wear: "       ....", size: 19.0 },
      ],
    }
    "C1" => Carving {
      motif: :hourglass,
      color: "#b5a589",
      lines: [
        Line { text: "HERE LIES", size: 21.0 },
        Line { text: "TOBIAS WREN", wear: "       .", size: 31.0 },
        Line { text: "OF HAWKSBY", wear: "   #######", size: 22.0 },
        Line { text: "DIED 4 JUNE 1779" },
        Line { text: "IN THE 48TH YEAR", wear: "        <", size: 22.0 },
        Line { text: "OF HIS AGE", wear: "       ..", size: 22.0 },
      ],
    }
    "C4" => Carving {
      motif: :willow,
      color: "#adb09d",
      lines: [
        Line { text: "PHOEBE GARLAND", wear: "   _     .", size: 30.0 },
        Line { text: "WIDOW", size: 21.0 },
        Line { text: "BORN 8 APRIL 1803", wear: "     <" },
        Line { text: "DIED 6 NOV 1888", wear: "              <" },
        Line { text: "IN HER 86TH YEAR", wear: "        _", size: 22.0 },
        Line { text: "AT REST", wear: "   ..", size: 20.0 },
      ],
    }
    "C8" => Carving {
      motif: :rose,
      color: "#b3ab9f",
      lines: [
        Line { text: "JABEZ HOLLOWAY", wear: "  >", size: 30.0 },
        Line { text: "BELLRINGER", size: 21.0 },
        Line { text: "BORN 1768" },
        Line { text: "DIED 20 FEB 1839", wear: "     _" },
        Line { text: "AGED 70" },
        Line { text: "HE RANG US HOME", wear: "        ..", size: 19.0 },
      ],
    }
    "D2" => Carving {
      motif: :willow,
      color: "#bdb39c",
      lines: [
        Line { text: "ANN PARDOE", size: 31.0 },
        Line { text: "1799 – 1862 AGED 63" },
        Line { text: "ALSO HER SISTER", size: 20.0 },
        Line { text: "HESTER", wear: ">", size: 31.0 },
        Line { text: "1803 – 1880 AGED 76" },
      ],
    }
    else => none
  }
}
