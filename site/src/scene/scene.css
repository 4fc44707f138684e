.scene { position: relative; border-radius: 18px; overflow: hidden; user-select: none; -webkit-user-select: none; }
#roost { position: relative; display: block; width: 100%; -webkit-tap-highlight-color: transparent; }
.beam { fill: #4a3328; }
