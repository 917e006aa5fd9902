.picture { display: block; user-select: none; }

/* Inside the relief, black is a cut, and its opacity is its depth. */
text {
  font-family: "Times New Roman", "Liberation Serif", Times, serif;
  font-weight: 700;
  text-anchor: middle;
}

.wear-faint { fill-opacity: 0.2; }
.wear-left { fill: url(#worn-left); }
.wear-right { fill: url(#worn-right); }
.wear-foot { fill: url(#worn-foot); }
.scar { opacity: 0.5; }

.edge, .border, .motif { fill: none; stroke: black; stroke-linecap: round; stroke-linejoin: round; }
.edge { stroke-width: 7; }
.border { stroke-width: 2; stroke-opacity: 0.6; transform: translate(200px, 300px) scale(0.92, 0.945) translate(-200px, -290px); }
.motif { stroke-width: 3; stroke-opacity: 0.85; transform: translate(200px, 108px); }
