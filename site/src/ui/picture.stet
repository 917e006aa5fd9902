// A picture of an invented stone. The carving is a height map, which the browser lights from one
// side, so moving the light picks out different strokes, as a torch does on a real stone.
import ../board { Card }
import ../carvings { Carving, SetLine }
import ./sketch

// `light` is the direction that the light comes from, in degrees clockwise from the right.
pub view Picture(card: Card, carving: Carving, light: Int, children: view(), ...svg) {
  live lines = carving.set_out()
  live outline = sketch.outline(card.label.shape)

  <svg class="picture" viewBox="0 0 400 540" ...>
    <defs>
      <clipPath id="outline-{card.id}"><path d={@outline}/></clipPath>
      <Relief id={card.id} color={carving.color} light={light}/>
      <Weather id={card.id}/>
      <WearGradients/>
    </defs>
    <g clip-path="url(#outline-{card.id})">
      <g filter="url(#relief-{card.id})">
        <path class="edge" d={@outline}/>
        <path class="border" d={@outline}/>
        <path class="motif" d={carving.motif.path}/>
        for i, line in @lines key i { <Lettering line={line}/> }
      </g>
      <rect width="400" height="540" filter="url(#weather-{card.id})"/>
      <rect width="400" height="540" fill="url(#damp)"/>
    </g>
    children()
  </svg>
}

view Lettering(line: SetLine) {
  for i, glyph in line.glyphs key i {
    if glyph.wear != :flaked {
      <text class="wear-{glyph.wear.name}" x={glyph.x} y={line.baseline} font-size={line.size}>
        "{glyph.letter}"
      </text>
    }
  }

  // The same chip, turned a different way for each letter, makes one ragged scar.
  <g class="scar">
    for i, glyph in line.glyphs key i {
      if glyph.wear == :flaked {
        <path
          d="M-15-9L-6-17L7-14L17-5L13 6L8 17L-5 13L-16 8Z"
          transform="translate({glyph.x + 4.0} {line.baseline - 8.0}) rotate({i * 77})"
        />
      }
    }
  </g>
}

// Roughens the cuts, sinks them into a grainy face, lights that, and darkens them with dirt.
view Relief(id: Int, color: Literal, light: Int) {
  <filter
    id="relief-{id}"
    filterUnits="userSpaceOnUse"
    x="0"
    y="0"
    width="400"
    height="540"
    color-interpolation-filters="sRGB"
  >
    <feTurbulence type="fractalNoise" baseFrequency="0.03" numOctaves="5" seed={id} result="grain"/>
    <feDisplacementMap
      in="SourceAlpha"
      in2="grain"
      scale="2"
      xChannelSelector="R"
      yChannelSelector="G"
    />
    <feGaussianBlur stdDeviation="0.7" result="cuts"/>
    <feComposite in="cuts" in2="grain" operator="arithmetic" k2="-0.45" k3="0.5" k4="0.4"/>
    <feDiffuseLighting
      surfaceScale="3.2"
      diffuseConstant="1.75"
      lighting-color={color}
      result="lit"
    >
      <feDistantLight azimuth={light} elevation="32"/>
    </feDiffuseLighting>
    <feComposite in="cuts" in2="lit" operator="arithmetic" k2="0.4" result="dirt"/>
    <feComposite in="dirt" in2="lit"/>
  </filter>
}

// Stains and lichen lie on top of the carving, and don't change with the light.
view Weather(id: Int) {
  <filter id="weather-{id}" x="0" y="0" width="1" height="1" color-interpolation-filters="sRGB">
    <feTurbulence type="fractalNoise" baseFrequency="0.022 0.005" numOctaves="4" seed={id + 20}/>
    <feColorMatrix
      values="0 0 0 0 0.16  0 0 0 0 0.18  0 0 0 0 0.13  1.1 0 0 0 -0.46"
      result="stains"
    />
    <feTurbulence type="fractalNoise" baseFrequency="0.017" numOctaves="6" seed={id + 40}/>
    <feColorMatrix values="0 0 0.2 0 0.68  0 0 0 0 0.78  0 -0.5 0 0 0.72  22 0 0 0 -14.6"/>
    <feComposite in2="stains" operator="arithmetic" k2="0.55" k3="1"/>
  </filter>
}

view WearGradients() {
  <linearGradient id="worn-left">
    <stop offset="0.4" stop-opacity="0.2"/><stop offset="0.6"/>
  </linearGradient>
  <linearGradient id="worn-right">
    <stop offset="0.35"/><stop offset="0.55" stop-opacity="0.2"/>
  </linearGradient>
  <linearGradient id="worn-foot" x2="0.3" y2="1">
    <stop offset="0.55"/><stop offset="0.7" stop-opacity="0.2"/>
  </linearGradient>
  <linearGradient id="damp" x2="0" y2="1">
    <stop offset="0.7" stop-color="#26351c" stop-opacity="0"/>
    <stop offset="1" stop-color="#26351c" stop-opacity="0.75"/>
  </linearGradient>
}
