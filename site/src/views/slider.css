.slider { gap: 0 }
.slider input { width: 100%; margin: 0 }
.slider b { font-weight: 400; font-variant-numeric: tabular-nums }
.ends { display: flex; justify-content: space-between }
