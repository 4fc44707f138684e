.scene { position: relative; border-radius: 18px; overflow: hidden; user-select: none; -webkit-user-select: none; }
#roost { position: relative; display: block; width: 100%; -webkit-tap-highlight-color: transparent; }
.air { fill: transparent; }
.beam { fill: #4a3328; }

/* Nothing is foreseen until the bats have landed. */
.streams.waiting { animation: hold 1.7s; }
.streams.faded { opacity: 0.2; }
.heart { fill: #ffd9b0; pointer-events: none; animation: rise 3s calc(var(--turn) * -0.8s) ease-out infinite; }

@keyframes hold { 0%, 80% { opacity: 0; } }
@keyframes rise {
  from { opacity: 0; translate: 0 8px; scale: 0.5; }
  30%, 70% { opacity: 1; }
  to { opacity: 0; translate: 0 -34px; scale: 1.2; }
}
