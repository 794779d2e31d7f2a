.season-grid { position: absolute; top: 0; left: 0 }
.spots { display: flex; height: var(--lane) }

.spot {
  flex: 1 1 0;
  min-width: 0;
  min-height: 0;
  height: 100%;
  padding: 0;
  border: 1px solid transparent;
  border-radius: 6px;
  background: none;
}

.spot:hover { border-color: var(--ink) }
.spot.open { border-radius: 0; background: #f7b31955 }
.spot.held { border: 2px solid var(--cherry); border-radius: 6px }
