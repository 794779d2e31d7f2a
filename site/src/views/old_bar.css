.lane { position: relative; display: flex; height: var(--lane) }

.name {
  position: absolute;
  right: 100%;
  width: var(--gutter);
  height: 100%;
  display: grid;
  align-content: center;
  border-left: 4px solid var(--voice);
  padding-left: 0.4rem;
  font-size: 0.8rem;
  line-height: 1.05;
}

.name small { color: var(--faded-ink); font-size: 0.7rem }

.cell {
  flex: 1 1 0;
  min-width: 0;
  min-height: 0;
  height: 100%;
  padding: 0;
  display: flex;
  align-items: center;
  justify-content: center;
  border: 1px solid var(--cream);
  border-radius: 6px;
  background: #f7edd5;
}

.cell.on-beat { background: #ebdab3 }
.cell:hover { border-color: var(--ink) }

@media (max-width: 640px) {
  .lane { margin-top: 15px }
  .name { inset: -14px auto auto 0; width: auto; height: 13px; display: block; font-size: 0.7rem }
}
