// A stone in outline, with a bar for each line and a mark on each doubtful place.
import ../board { Card, Shape }

// Each outline fills a drawing that's 400 wide and 540 high.
pub table outline(shape: Shape) -> Str {
  :round      => "M30 540V190A170 170 0 0 1 370 190V540Z"
  :pointed    => "M30 540V200Q36 70 200 14Q364 70 370 200V540Z"
  :shouldered => "M30 540V130Q30 112 48 112H72Q90 112 94 96A110 110 0 0 1 306 96Q310 112 328 112H352Q370 112 370 130V540Z"
  :square     => "M30 540V62Q30 48 46 46Q200 22 354 46Q370 48 370 62V540Z"
}

const left = 80.0
const width = 240.0

pub view Sketch(card: Card, ...svg) {
  live lines = if card.lines == 0 { 5 } else { card.lines }
  live pitch = min(320.0 / F64(@lines), 58.0)

  <svg class="sketch stage-{card.stage.name}" viewBox="0 0 400 540" ...>
    <path class="face" d={outline(card.label.shape)}/>
    for line in 1..=@lines {
      <Bar class="line" from={0} to={100} line={line} pitch={@pitch}/>
    }
    for place in card.places key place {
      <Bar
        class="doubt"
        from={place.percent.first}
        to={place.percent.last}
        line={place.line}
        pitch={@pitch}
      />
    }
  </svg>
}

view Bar(from: Int, to: Int, line: Int, pitch: F64, ...rect) {
  <rect
    x={left + width * F64(from) / 100.0}
    y={170.0 + F64(line - 1) * pitch}
    width={width * F64(to - from) / 100.0}
    height={pitch * 0.4}
    rx="6"
    ...
  />
}
