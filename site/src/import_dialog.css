textarea {
  width: 100%;
  height: 11rem;
  field-sizing: fixed;
  font-family: ui-monospace, monospace;
  font-size: 0.85rem;
  white-space: pre;
}
