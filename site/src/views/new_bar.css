.new-bar { position: relative; height: calc(4 * var(--lane)) }

.plate {
  position: absolute;
  height: 100%;
  display: flex;
  overflow: hidden;
  border-radius: 12px;
  background: white;
  outline: 2px solid #5fa99a;
  outline-offset: -2px;
}

.plate i { flex: 1; border-right: 1px solid #e9f3ef }
.plate .on-count { background: #e0f2eb }

.serving {
  position: absolute;
  height: 25%;
  display: flex;
  align-items: center;
  justify-content: center;
  transition: left 0.35s ease;
}

/* A hit that's wider than its step keeps inside the rim of its plate. */
.serving > :global(.glyph) { margin-inline: auto; max-width: max(115%, 15px) }
.first { justify-content: flex-start; padding-left: 3px }
.last { justify-content: flex-end; padding-right: 3px }
.first > :global(.glyph), .last > :global(.glyph) { max-width: max(115% + 3px, 15px) }

@media (max-width: 640px) {
  .plate { border-radius: 7px }
}
