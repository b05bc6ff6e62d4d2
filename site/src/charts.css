section { --cool: light-dark(#2f63d8, #7fa4ff); --warm: light-dark(#d9731a, #f0a35e); min-width: 0 }

.leans { margin: 0; padding: 0; list-style: none }
.lean { display: grid; grid-template-columns: minmax(0, 2fr) minmax(0, 3fr) 3.2rem; gap: 0.6rem; align-items: center; margin: 0 }
.lean small { display: block }
.lean b { text-align: end }
.name { display: block; overflow: hidden; text-overflow: ellipsis; white-space: nowrap }

.track { position: relative; align-self: stretch; min-height: 2.9rem }
.track::before { content: ""; position: absolute; inset: 0 50%; border-left: 1px solid var(--input) }
.bar { position: absolute; top: calc(50% - 0.55rem); height: 1.1rem; print-color-adjust: exact }
.harsh { right: 50%; border-radius: 0.25rem 0 0 0.25rem; background: var(--cool) }
.generous { left: 50%; border-radius: 0 0.25rem 0.25rem 0; background: var(--warm) }

.moves { display: grid; grid-template-columns: auto 26% minmax(0, 1fr); column-gap: 0.6rem }
.rung { height: 2.3rem; overflow: hidden; line-height: 2.3rem; text-overflow: ellipsis; white-space: nowrap }
.rung b { display: inline-block; min-width: 2.2rem }
.before { text-align: end }
.lines { position: relative }
.lines svg { position: absolute; width: 100%; height: 100% }

path { fill: none; stroke-width: 2.5px; vector-effect: non-scaling-stroke }
.rose { stroke: var(--success) }
.fell { stroke: var(--destructive) }
.stayed { stroke: var(--input) }
