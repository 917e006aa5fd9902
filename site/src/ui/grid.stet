// The readings, one above another, with each letter in its column.
import ../bands { Band, Slot }
import ../collation { Row }
import ../reading { Reader }
import ../study { Study }
import ../verdict { Sight, Verdict }

// `you` is the visitor whose rows are picked out.
pub view Grid(study: Study, you: Reader? = none) {
  <section class="grid">
    <h2>"Letter by letter"</h2>
    <div class="bands">
      for i, band in bands.of(study) key i { <BandTable study={study} band={band} you={you}/> }
    </div>
    <p class="key muted">
      <span><b>"A"</b> " agreed"</span>
      <span><span class="swatch doubtful"></span>"in doubt"</span>
      <span><span class="swatch outvoted"></span>"outvoted"</span>
      <span><span class="swatch worn"></span>"illegible"</span>
      <span>"– saw no letter"</span>
    </p>
  </section>
}

view BandTable(study: Study, band: Band, you: Reader?) {
  <table aria-label="Line {band.line}">
    <thead>
      <tr>
        <th scope="row">"Line {band.line}"</th>
        for slot in band.slots {
          <td class.spaced={slot.begins_word}>
            if study.collation.verdicts[slot.column] is :agreed(letter) { "{letter}" }
          </td>
        }
      </tr>
    </thead>
    <tbody>
      for row in study.collation.rows key row.reading.reader.name {
        <tr class.yours={row.reading.reader == you}>
          <th scope="row">{row.reading.reader.name}</th>
          for slot in band.slots {
            <Cell
              row={row}
              slot={slot}
              sight={row.sight_at(slot.column, study.collation.rows)}
              verdict={study.collation.verdicts[slot.column]}
            />
          }
        </tr>
      }
    </tbody>
  </table>
}

view Cell(row: Row, slot: Slot, sight: Sight, verdict: Verdict) {
  <td
    class.spaced={slot.begins_word}
    class.worn={sight == :illegible}
    class.doubtful={verdict == :doubtful and sight.is_clear()}
    class.outvoted={is_outvoted(sight, verdict)}
  >
    if row.cells[slot.column] is some(mark) {
      "{mark.sign.symbol()}"
    } else if sight == :nothing {
      "–"
    }
  </td>
}

fn is_outvoted(sight: Sight, verdict: Verdict) -> Bool {
  match verdict {
    :agreed(letter) => sight.is_clear() and sight != :letter(letter)
    :empty => sight is :letter(_)
    :doubtful => false
  }
}
