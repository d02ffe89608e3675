.unsaved-strip, .unsaved-note { max-width: none; margin: 0; background: var(--rose); color: var(--night); font-weight: 600 }

/* It takes a strip of the window for itself, so it has to keep to one line. */
.unsaved-strip {
  position: sticky;
  top: 0;
  z-index: 1;
  display: flex;
  align-items: center;
  justify-content: center;
  gap: 6px;
  height: var(--warning-height);
  border-bottom: 1px solid;
  font-size: min(0.9rem, 4.4vw);
  white-space: nowrap;
}

.unsaved-note { padding: 3px 10px; border: 1px solid; border-radius: 8px; font-size: 0.85rem; line-height: 1.35; text-align: center }
