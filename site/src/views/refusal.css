.refusal {
  display: grid;
  place-content: center;
  justify-items: center;
  gap: 0.7rem;
  min-height: calc(var(--lines) + 4 * var(--lane) + 14px);
  margin-top: 12px;
  padding: 1rem;
  border: 2px dashed var(--cherry);
  border-radius: 12px;
  background: #fdebe2;
  text-align: center;
}

h2 { color: var(--cherry); font-size: 1.5rem }
p { max-width: 28rem; margin: 0 }
