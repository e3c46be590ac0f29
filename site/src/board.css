/* The board is as large as will fit its container, and keeps its shape. */
.board {
  display: block;
  width: min(100cqw, 100cqh * var(--aspect), 720px * var(--aspect));
  border-radius: 16px;
  box-shadow: 0 24px 60px #0009, 0 0 0 1px #ffffff14;
}

.crate, .keeper { transition: transform 0.16s ease-out }
.crate { transition-delay: calc(var(--order) * var(--ripple)) }
