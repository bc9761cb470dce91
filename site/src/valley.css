.valley { position: relative; overflow: hidden; container-type: size }

.player { position: absolute; left: 0; bottom: -1px; width: min(92cqh, 44cqw); color: #d9453c }

.pasture {
  position: absolute;
  display: grid;
  justify-items: center;
  width: clamp(2.4rem, 5.4cqw, 7rem);
  translate: -50% -92%;
  color: var(--voice);
}

.pasture > span { position: absolute; top: 100%; font-size: 0.8rem; font-weight: 600; text-shadow: 0 1px 3px #10152b, 0 0 8px #10152b }
