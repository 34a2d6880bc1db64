.stage { position: relative; }

.handle {
  position: absolute;
  display: grid;
  place-items: center;
  width: 44px;
  height: 44px;
  padding: 0;
  border-radius: 50%;
  background: none;
  translate: -50% -50%;
  outline-offset: -6px;
  cursor: grab;
  touch-action: none;
}

.handle::before {
  content: "";
  box-sizing: border-box;
  width: 20px;
  height: 20px;
  border: 4px solid #2c9a58;
  border-radius: 50%;
  background: white;
  box-shadow: 0 0 0 2px white, 0 2px 8px #0007;
  transition: scale 120ms;
}

.handle:hover::before, .held::before { scale: 1.25; }
.held { cursor: grabbing; }

#handle-help {
  position: absolute;
  inset: 0.75rem auto auto 0.875rem;
  margin: 0;
  color: light-dark(#33474f, #c9d6db);
  pointer-events: none;
}

@media screen and (max-width: 40rem) {
  .handle::before { width: 14px; height: 14px; border-width: 3px; }
  #handle-help { inset: 0.375rem auto auto 0.5rem; font-size: 0.75rem; }
}

@media print {
  .handle, #handle-help { display: none; }
}
