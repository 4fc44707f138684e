path { stroke-linecap: round; stroke-linejoin: round; }

.portrait { width: var(--portrait-size, 40px); height: var(--portrait-size, 40px); flex: none; }
.disc { fill: color-mix(in srgb, var(--wing) 38%, #14101f); }

.fur { fill: var(--fur); }
.pale { fill: var(--pale); }
.inner-ear { fill: #eba3a6; }
.nose { fill: #d9747f; }
.mouth { fill: #5a1b2e; }
.fangs { fill: #fff; stroke: #2a1622; stroke-width: 0.6; }
.blush { stroke: #ff8a96; stroke-width: 7; opacity: 0.5; }
.line { fill: none; stroke: #2a1622; stroke-width: 1.9; }
.lips { stroke-width: 1.3; }
.pupils { stroke: #1b1020; stroke-width: 10; }
.hungry .pupils { stroke-width: 12; }
.glints { stroke: #fff; stroke-width: 3.6; }

.legs { fill: none; stroke: var(--fur); stroke-width: 4.5; }
.membrane { fill: var(--wing); }
.bones { fill: none; stroke: #14101f; stroke-width: 1.4; opacity: 0.3; }
.shade { fill: #14101f; opacity: 0.3; }
.body { transition: scale 0.9s; }

/* A wing turns about the shoulder. A hungry bat holds hers open, to beg. */
.wing { transform-origin: -22px 86px; transition: rotate 0.6s; }
.hanging.asleep .wing { rotate: 3deg; }
.hanging.hungry .wing { rotate: -11deg; animation: beg 1.6s ease-in-out infinite; }

.hanging { animation: sway 5s ease-in-out infinite alternate; animation-delay: calc(var(--turn, 0) * -1.7s); }
.hanging .eyes { transform-origin: 0 -4px; animation: blink 6s infinite; animation-delay: calc(var(--turn, 0) * -2.3s); }

.spread-wing { transform-origin: -14px 36px; animation: flap 0.22s ease-in-out infinite alternate; }

.blanket { fill: #efe3d2; }
.fold { fill: #d9c7b0; }
.cross { stroke: #3f9c8c; stroke-width: 5; }

@keyframes flap { from { rotate: 22deg; } to { rotate: -26deg; } }
@keyframes beg { 50% { rotate: -18deg; } }
@keyframes sway { from { rotate: -1.8deg; } to { rotate: 1.8deg; } }
@keyframes blink { 0%, 96%, 100% { scale: 1 1; } 98% { scale: 1 0.1; } }
