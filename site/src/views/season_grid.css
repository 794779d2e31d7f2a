.spots { display: flex; height: var(--lane) }

.spot {
  flex: 1 1 0;
  min-width: 0;
  min-height: 0;
  height: 100%;
  padding: 0;
  display: flex;
  align-items: center;
  justify-content: center;
  border: 1px solid transparent;
  border-radius: 0;
  background: none;
}

.overlay { position: absolute; top: 0; left: 0; mix-blend-mode: multiply }
.overlay .spot:hover { border-color: var(--ink) }

.close-up {
  --lane: 38px;
  --label: 3.3rem;
  overflow-x: auto;
  scroll-padding-inline: calc(var(--label) + 20px) 20px;
  border: 2px solid #5fa99a;
  border-radius: 8px;
  background: white;
}

.close-up .sheet { width: max-content; min-width: 100% }
.close-up .spot { flex: 1 0 auto; width: 36px; border-color: #e9f3ef }
.close-up .on-count { background: #e0f2eb }
.close-up .group-start { border-left: 2px solid #5fa99a }
.close-up .spot:focus { box-shadow: inset 0 0 0 1.5px var(--ink) }
.ruler { margin-left: var(--label) }
.close-up .ruler :global(.counts span:not(.count)) { font-size: inherit }

b {
  position: sticky;
  left: 0;
  flex: none;
  width: var(--label);
  align-content: center;
  padding-left: 3px;
  border-left: 4px solid var(--voice);
  background: var(--cream);
  font-size: 0.7rem;
}

.spots .spot.open { background: #ffe59b }
.sheet .spots .spot.held { box-shadow: inset 0 0 0 2px var(--cherry) }
