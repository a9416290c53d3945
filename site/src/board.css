.board { position: relative; overflow: hidden; border-radius: 14px; box-shadow: 0 2px 10px #3b241240 }
#map { position: absolute; inset: 0; width: 100% }
