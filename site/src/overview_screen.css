.figures { display: grid; grid-template-columns: 1fr 1fr; align-items: center; gap: 2rem }
.figure { display: grid; gap: .25rem; margin: 0 }
.figure b { font-size: 1.9rem; line-height: 1.2; letter-spacing: -.02em }
