.piano {
  position: relative;
  isolation: isolate;
  grid-area: piano;
  height: var(--piano-height);
  border-top: 4px solid #a3273c;
  background: #0b090f;
  box-shadow: 0 -7px 0 #08060b, 0 -8px 0 var(--edge), 0 14px 30px #0009;
}

.key {
  position: absolute;
  height: 100%;
  border-right: 1px solid #544c5c;
  border-radius: 0 0 4px 4px;
  background: linear-gradient(#0005, transparent 14%, transparent 94%, #0002) var(--ivory);
  translate: -50% 0;
  transition: background-color 500ms, box-shadow 500ms;
}

.key.black {
  z-index: 1;
  height: 60%;
  border: 1px solid #08060b;
  border-top: 0;
  border-radius: 0 0 3px 3px;
  background: linear-gradient(transparent 86%, #fff2 88%) #1c1822;
}

.key.left-hand { background-color: var(--faint); transition: none }
.key.lit { background-color: var(--silk); transition: none }
.key.down { box-shadow: inset 0 -6px 10px #0003, 0 0 24px 4px var(--silk) }

.key.in-chord::after {
  content: "";
  position: absolute;
  bottom: 7px;
  left: 50%;
  width: clamp(3px, 0.55vw, 8px);
  aspect-ratio: 1;
  border-radius: 50%;
  background: #a86f1c;
  translate: -50% 0;
}

.key.black::after { background: var(--brass) }
.key.lit::after { background: var(--night) }

span {
  position: absolute;
  inset: auto 0 17px;
  color: #6b6274;
  font-size: 0.6rem;
  text-align: center;
}

@media (width < 64rem) {
  span { display: none }
}
