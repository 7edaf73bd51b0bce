.stages { display: flex; gap: 0; margin-bottom: 1rem }

.stages :global([role="tab"]) {
  flex: 1;
  justify-content: center;
  padding-inline: 0.25rem;
  font: 700 1.1rem / 1.1 var(--serif);
  white-space: normal;
}

@media print {
  .stages { display: none }
}
