.dragged {
  position: fixed;
  z-index: 10;
  padding: 0.5rem 0.75rem;
  border-radius: 0.5rem;
  background: var(--primary);
  color: var(--primary-foreground);
  font-weight: 600;
  white-space: nowrap;
  box-shadow: 0 0.4rem 1.2rem #0005;
  translate: -50% -130%;
  rotate: -2deg;
  pointer-events: none;
}
