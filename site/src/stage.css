.stage { position: relative; height: 100%; min-height: 0; overflow: hidden; background: #0b1122 }
canvas { position: absolute; inset: 0; width: 100%; height: 100% }
