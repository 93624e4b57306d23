.weight-bar {
  position: relative;
  display: flex;
  height: 1.6rem;
  margin-bottom: 1.4rem;
  border-radius: 6px;
  background: var(--muted);
}

.part {
  overflow: hidden;
  border-radius: 6px;
  outline: 2px solid var(--background);
  background: var(--primary);
  color: var(--primary-foreground);
  font-size: .8rem;
  font-weight: 600;
  line-height: 1.6rem;
  text-align: center;
}

.line { position: absolute; inset-block: -.3rem; border-left: 2px solid var(--foreground); translate: -1px }
.line span { position: absolute; top: 100%; translate: -50%; font-size: .75rem; white-space: nowrap }
