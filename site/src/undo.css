/* The button lies in the desk's corner, and holds on to the window's edge when that scrolls away. */
.undo { position: sticky; top: var(--warning-height); bottom: 0; width: fit-content; margin-top: -52px; padding: 6px 9px; pointer-events: none }

.undo button {
  display: grid;
  place-content: center;
  justify-items: center;
  gap: 1px;
  width: 46px;
  height: 40px;
  min-height: 0;
  padding: 0;
  border: 1px solid #ffffff38;
  background: #2f1b3b;
  font-size: 0.8rem;
  line-height: 1;
  pointer-events: auto;
}

.undo button:hover { background: #3f2d4a }

@media (min-width: 1000px) { .undo { margin-inline-start: calc(var(--wall-width) + 18px) } }

.undo-news { max-width: none; margin: 0; outline: none; text-wrap: balance }
