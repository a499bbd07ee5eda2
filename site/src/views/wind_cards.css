.winds { display: grid; gap: 6px; }
.caption, p { margin: 0; }
p { font-size: 15px; font-style: italic; }

.wind {
  display: flex;
  align-items: center;
  justify-content: start;
  gap: 10px;
  padding: 5px 10px;
  border: 2px solid color-mix(in srgb, var(--sky) 40%, transparent);
  border-radius: 9px 7px 10px 8px;
  background: #ffffff10;
  color: var(--mist);
  font-size: 15px;
  line-height: 1.2;
  text-align: left;
  cursor: pointer;
  animation: appear 0.8s;
}

.wind:hover { border-color: var(--sky); background: #ffffff20; }
.wind :global(svg) { flex: none; width: 24px; height: 24px; color: var(--sky); }
strong { color: white; }
