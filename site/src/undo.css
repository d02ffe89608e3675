/* The button lies in the desk's corner, and holds on to the window's edge when that scrolls away. */
.undo {
  --inset-block: 6px;
  position: sticky;
  top: var(--warning-height);
  bottom: 0;
  width: fit-content;
  padding: var(--inset-block) 9px;
  pointer-events: none;

  /* It comes after the hall, and is pulled up over the desk by the whole of its own height. */
  margin-top: calc(-1 * (var(--undo-height) + 2 * var(--inset-block)));
}

.undo button {
  display: grid;
  place-content: center;
  justify-items: center;
  gap: 1px;
  width: var(--undo-width);
  height: var(--undo-height);
  min-height: 0;
  padding: 0;
  border: 1px solid var(--desk-line);
  background: var(--desk);
  font-size: 0.8rem;
  line-height: 1;
  pointer-events: auto;
}

.undo button:hover { background: #3f2d4a }

@media (min-width: 1000px) { .undo { margin-inline-start: calc(var(--wall-width) + 18px) } }

.undo-news { max-width: none; margin: 0; outline: none; text-wrap: balance }
