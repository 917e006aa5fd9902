// The stone beside the reading form: a picture if it's invented, and otherwise a sketch.
import icons { Icon }
import extra/zoomable { Zoomable }
import ../board { Card }
import ../carvings { Carving, SetLine }
import ../invented_carvings
import ../places { Place }
import ./picture { Picture }
import ./sketch { Sketch }

pub view Viewer(card: Card) {
  live carving = if card.label.is_invented {
    invented_carvings.carving_at(card.label.plot)
  } else {
    none
  }

  <div class="viewer">
    if @carving is some(carving) {
      <TorchlitStone card={card} carving={carving}/>
    } else {
      <div class="ground"><Sketch class="stone" card={card} aria-hidden="true"/></div>
      <p class="caption">
        "Read from the stone itself. A torch held low and to one side brings out faint letters."
      </p>
    }
  </div>
}

view TorchlitStone(card: Card, carving: Carving) {
  var light = 215

  live lines = carving.set_out()

  <div class="ground" on.pointermove={@light = bearing(event)}>
    <Zoomable label="Stone {card.label.plot}" most={4.0} fills={true}>
      <Picture
        class="stone"
        card={card}
        carving={carving}
        light={@light}
        role="img"
        aria-label="A worn gravestone"
      >
        // The readers' lines are only known to be the stone's if there are as many of them.
        if card.lines == @lines.size {
          for index, place in card.places key place {
            <Chalk number={index + 1} place={place} line={@lines[place.line - 1]}/>
          }
        }
      </Picture>
    </Zoomable>
  </div>
  <label class="caption torch">
    <Icon name={icons.flashlight}/>
    "Move the torch"
    <input type="range" min="0" max="355" step="5" value={edit @light}/>
  </label>
}

// The pointer's direction from the middle. It's in steps, since each new one lights the stone
// again.
fn bearing(event: PointerEvent) -> Int {
  radians = (event.y - event.height / 2.0).atan2(event.x - event.width / 2.0)
  (radians.to_degrees() / 5.0).round().to_int_clamped(-36, 36).floor_mod(72) * 5
}

view Chalk(number: Int, place: Place, line: SetLine) {
  live from = line.left + line.width * F64(place.percent.first) / 100.0
  live to = line.left + line.width * F64(place.percent.last) / 100.0
  live y = line.baseline + 7.0

  <g class="chalk">
    <line x1={@from} x2={@to} y1={@y} y2={@y}/>
    <circle cx={(@from + @to) / 2.0} cy={@y + 7.0} r="7.5"/>
    <text x={(@from + @to) / 2.0} y={@y + 10.5}>"{number}"</text>
  </g>
}
