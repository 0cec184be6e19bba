/* A label is as tall as its band. In high contrast it has no fill, and its outline shows instead. */
.era {
  --unit: calc(100cqw / var(--units-across));
  position: absolute;
  top: calc(var(--top) * var(--unit));
  left: 0;
  width: calc(var(--label-width) * var(--unit));
  height: calc(var(--height) * var(--unit));
  display: flex;
  align-items: center;
  border-radius: calc(10 * var(--unit));
  outline: 1px solid transparent;
  outline-offset: -1px;
  background: var(--band);
}

/* A character that's wider than the whole label mustn't reach the lines. */
.era p {
  width: 100%;
  overflow-x: clip;
  padding: 0.2em 0.3em;
  font-size: max(12px, 0.75rem, 18 * var(--unit));
  line-height: 1.15;
  text-align: end;
  text-wrap: wrap;
}
