.theater { overflow: hidden }
.controls { display: flex; align-items: center; gap: 0.5rem 1rem; padding: 0.6rem 0.8rem }
input { flex: 1; min-width: 0 }
