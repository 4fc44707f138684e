.notice { display: flex; align-items: center; justify-content: space-between; gap: 12px; margin: 0 0 10px; }
.notice button { flex: none; }
