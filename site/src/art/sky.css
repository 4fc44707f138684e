.sky {
  position: absolute; inset: 0; width: 100%; height: 100%;
  --zenith: #14122e; --midway: #221d4a; --horizon: #3b3066; --far: #221c45; --near: #15112b;
}
.sky.moonlit { --zenith: #171a3e; --midway: #263061; --horizon: #45548a; --far: #262c58; }
.sky.full_moon { --zenith: #1a2250; --midway: #2e4179; --horizon: #6379ad; --far: #303e70; }
.sky.storm { --zenith: #131722; --midway: #232c3d; --horizon: #41505f; --far: #222b39; }
.sky.dawn { --zenith: #2b2250; --midway: #71406f; --horizon: #f7a478; --far: #7a4168; --near: #3c2248; }

stop, path { transition: stop-color 1.6s, fill 1.6s; }
.zenith { stop-color: var(--zenith); }
.midway { stop-color: var(--midway); }
.horizon { stop-color: var(--horizon); }
.far { fill: var(--far); }
.near { fill: var(--near); }
.rock { fill: #0d0a16; }

.moon { fill: #fdf0cd; }
.moon-shadow { fill: #ffffff17; }
.cloud { fill: #6a6690; }
.bolt { fill: var(--friend); }

.stars, .moonrise, .sunrise, .rain { transition: opacity 1.6s, translate 1.6s; }
.stars { fill: #e6e0ff; opacity: 0.55; }
.storm .stars, .dawn .stars, .dawn .rain { opacity: 0; }
.dawn .moonrise { opacity: 0; translate: 0 60px; }
.sunrise { opacity: 0; translate: 0 50px; }
.dawn .sunrise { opacity: 1; translate: 0 0; }

.rain { stroke: #b8cbe6; stroke-width: 1.2; opacity: 0.3; animation: rain 0.45s linear infinite; }
@keyframes rain { to { transform: translate(-32px, 120px); } }
