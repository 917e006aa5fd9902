// The transcriptions, as the keeper downloads them.
import test_tabs { open_tab }
import ./steps { ann_pardoe, b5_flag, close, open_desk, open_record, read_stone, transcriptions }

with test_tabs

test "the transcriptions have each stone's text, readers, flags and doubts" {
  tab = open_tab("/")
  open_desk(tab)
  expect transcriptions(tab).contains("""
    Stone A3 (invented): Under the yew, by the lychgate
    Disputed, by Maud, Tomasz

        IN MEMORY OF
        ELIZA THACK[R/P]AY
        WIFE OF JO[SI]AH
        BORN 3 MAY 1791
        DIED 9 OCT 184[8/3]
        AGED 57 YEARS

    Look again:
    - In the reading by Tomasz: Born 3 May 1791 and died 9 October 1843 makes 52 years, which doesn't fit “AGED 57 YEARS”.
    - Line 2, word 2, letter 6: readers differ. THACKRAY (Maud) · THACKPAY (Tomasz)
    - Line 3, word 3, letters 3–4: only one reader made it out. JOSIAH (Maud) · JO??AH (Tomasz)
    - Line 5, word 4, letter 4: readers differ. 1848 (Maud) · 1843 (Tomasz)


    Stone A7 (invented): Against the north wall
    Unread
    """)
}

test "the transcriptions have a closed flag in full, and are as they were once it's reopened" {
  tab = open_tab("/")
  open_record(tab, "B5")
  at_first = transcriptions(tab)
  tab.click("Open B5")
  close(tab, b5_flag, note: "So carved.")
  expect at_first.contains("Look again:\n- {b5_flag}\n")
  expect transcriptions(tab) == at_first.replace(
    "Look again:\n- {b5_flag}\n",
    "Closed by the keeper:\n- {b5_flag}\n  Closed on 1 March 2027: So carved.\n",
  )

  tab.click("Open B5")
  tab.click("Reopen {b5_flag}")
  expect transcriptions(tab) == at_first
}

test "the transcriptions part open places from closed, and leave out what no longer applies" {
  tab = open_tab("/")
  open_record(tab, "D2")
  close(tab, "Line 1, word 1, letter 4")
  expect transcriptions(tab).ends_with("""
        ANN[E/-] PARDOE
        1799 1862 AGED 63
        ALSO HER SISTER
        [L/H]ESTER
        1803 1880 AGED 76

    Look again:
    - Line 4, word 1, letter 1: readers differ. LESTER (Idris) · HESTER (Priya)

    Closed by the keeper:
    - Line 1, word 1, letter 4: readers differ. ANNE (Idris) · ANN (Priya)
      Closed on 1 March 2027.

    """)

  tab.click("Open D2")
  close(tab, "Line 4, word 1, letter 1")
  tab.click("Lock the desk")
  read_stone(tab, "D2", "Ada", ann_pardoe)
  open_record(tab, "D2")
  expect transcriptions(tab).ends_with("    HESTER\n    1803 1880 AGED 76\n")
}
