.groove-menu { display: flex; align-items: center; gap: 0.2rem; margin-left: auto }
select { width: 12.5rem; text-overflow: ellipsis; background-color: white; font-weight: 600 }
p { margin: 0; color: var(--faded-ink); font-size: 0.75rem; line-height: 22px }
.choices { display: grid; grid-template-columns: 1fr 1fr }
.choices > button { flex-direction: column; gap: 0; height: 52px; min-width: 0; padding: 0; font-size: 0.75rem; line-height: 1.2 }
.all-pins { display: flex; flex-wrap: wrap; justify-content: space-around; gap: 0.3rem; margin-top: 0.3rem }
.all-pins button { font-size: 0.78rem }

@media (max-width: 640px) {
  .groove-menu { flex: 1 0 100% }
  select { flex: 1; width: 0 }
  .choices { grid-template-columns: repeat(4, 1fr) }
  .choices > button { flex-direction: row; gap: 0.2rem; height: 40px }
  .all-pins { position: absolute; top: 0; right: 0; gap: 1rem; margin: 0 }
}
