.face {
  fill: light-dark(#cfcbbd, #4b4f49);
  stroke: light-dark(#a9a594, #666b63);
  stroke-width: 6;
}

.line { fill: light-dark(#a5a191, #70756c); }
.stage-unread .line { opacity: 0.35; }
.stage-agreed .line { fill: var(--agreed); }

.doubt {
  fill: var(--chalk);
  stroke: var(--chalk);
  stroke-width: 18;
  stroke-linejoin: round;
}
