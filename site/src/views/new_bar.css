.new-bar { position: relative; height: calc(4 * var(--lane)) }

.plate {
  position: absolute;
  height: 100%;
  display: flex;
  overflow: hidden;
  border-radius: 12px;
  background: white;
  outline: 2px solid #5fa99a;
  outline-offset: -2px;
}

.plate i { flex: 1; border-right: 1px solid #e9f3ef }
.plate .on-count { background: #e0f2eb }

.serving {
  position: absolute;
  height: 25%;
  display: flex;
  align-items: center;
  justify-content: center;
  transition: left 0.35s ease;
}
