textarea {
  field-sizing: fixed;
  height: 10.5rem;
  font: 0.8125rem/1.5 ui-monospace, monospace;
  white-space: pre;
}

.forget { margin-inline-end: auto; }
