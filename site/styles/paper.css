@media print {
  .planner { display: block; height: auto; print-color-adjust: exact; }
  .top-bar .row, .controls, .pull-bar, .line-handle .handle, .keyboard-tool, .sketch-message { display: none; }

  .stage { border: 0; background: none; }
  .drawing { height: 12.5cm; }
  .legend .choices { display: block; order: 1; width: 100%; }

  .report { grid-template-columns: 1fr 1fr; gap: 0.8rem 2rem; overflow: visible; }
  .report section { align-content: start; break-inside: avoid; }
  .verdict, .before-building { grid-column: 1 / -1; }
}
